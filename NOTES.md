# Notes

## Open questions
None.

## Rules that must always hold
1. My map is drawn only from points that were revealed to me, never from the hidden surface.
2. My coins never go below zero.
3. A purchase or a bet that I can't pay for is refused whole, and costs me nothing.
4. Each of my bets is settled exactly once, against the true surface, when its round closes, even if the server is stopped during that round or just as it closes, whether by Ctrl-C, by SIGTERM or by closing its terminal.
5. A point that I've bought tells me the same, true height for the whole round.
6. Nobody else can spend my coins.
7. Until a round closes, nothing that I'm told depends on a height that wasn't revealed to me.
8. Each round has a new landscape.
9. If I'm connected and reading when a round closes, I'm told my results, even if it's one of those stops that closes it.
10. If I've paid for something in a round, the others can't close it early until I've said `done` or `quit`.
11. While the round is on hold, its clock doesn't run, and nothing is bought, bet or settled, unless the server is stopped.
12. Only someone who gave the host's key can start, hold, resume or retime a round.
13. The host can't spend my coins or learn a height, and can't cut my time left to under 10 seconds.
14. For a part of the shared map, I pay only for the points in my rectangle that are new to me, and never more than I offered.
15. Once I've paid for anything, nobody else's joining can take my name or my coins.
16. Once I've joined or hosted, I'm never disconnected to make room for someone else.

## Other rules
- Coins carry over from round to round, and they're the score. The game is kept in memory, so stopping the server ends it, along with its coins.
- A stop by Ctrl-C, SIGTERM or SIGHUP closes the round if it's running or on hold, and otherwise settles nothing. No next round is announced or opened, nobody else gets in, and the last thing that a client is sent is `The server is stopping.` One that isn't reading holds up nobody's results, and the server exits within 4 seconds, or within 10 if the log goes to a pipe that has filled. The players get their results at once even then, and log lines that still aren't read are lost.
- A stop doesn't need a log that can still be written, and a repeated SIGHUP changes nothing. A server that's process 1, as in a container, ignores SIGHUP.
- These are public: the round, its level and its clock, everyone's coins, who is here or done, who the round is waiting for, whether an absent player has paid or quit, and which points are on the shared map (but not their heights). A player may learn of them, as from the scores, or from a quote for the shared map or a part, which is free.
- The true surface is never drawn, even at the close, which lists the contour's cells in words.
- A height lasts for its round, since the next has a new landscape.
- Heights are whole metres, and every landscape runs from 100 to 900. The level is 400, 450, 500, 550 or 600, and is chosen without looking at the landscape.
- The contour crosses a cell if one of its corners is below the level and another isn't. A corner that's exactly at the level counts as above it.
- On a map, "just" below or above is from 100 m under the level to 99 m over it. With no points, every point is `?`.
- A player has at most one bet on a cell, and can't take it back. Naming a cell or a point again costs nothing.
- A command with one bad point or cell in it does nothing.
- The shared map holds the points that any player has bought in this round. Buying it reveals them as they stand at that moment, and they stay on the buyer's own map for the round.
- A part of the shared map is a rectangle, edges included, named by any two opposite corners in either order. It may be one row, one column, one point or the whole grid. Its quote names the top left corner and then the bottom right. It's priced, refused, kept and logged like the whole shared map, but its quote and its refusal for a low offer call it `that part`.
- The map that comes with a part is guessed from the buyer's own points, as rules 1 and 7 require. Its shades and `~~~` marks match the whole shared map's if they now hold all of that map's points. Otherwise, only the cells whose four corners they hold are sure to match.
- If `shared` is followed by two or three words, the first two are corners, and a bad corner gets its advice ahead of a bad offer. One word is an offer, and four or more aren't a command.
- Nothing can be bought or bet between rounds, but the last round's map can still be drawn.
- A player with fewer than 50 coins is topped up to 50 when the next round opens.
- Without a host, a round's clock starts once somebody who has joined is connected. In any game, it runs on even if everyone leaves.
- The warning comes each time that the running clock falls from above 30 seconds to 30, and never from `time` itself.
- A running round closes early when a player is connected and it's waiting for nobody. It waits for each player who hasn't said `done` in it, if they're connected, or if they have a point or a bet in it and didn't last leave by `quit`. `Waiting for N more players.` counts all of those. The deadline closes the round whoever is missing, and the wait doesn't carry into the next round.
- `done` can't be taken back, even by leaving, but the player may go on buying and betting until the close. So a player who is done and comes back to an empty game closes the round, unless it's waiting for someone who was cut off.
- An absent player's bets are settled like anyone's. They aren't sent the results later.
- Players with the same number of coins share a place in the scores.
- A name has 1 to 16 letters, digits, `-` or `_`. Case doesn't matter anywhere, and commas count as spaces.
- Joining with a key disconnects that player's earlier connection, and whatever that had yet to be sent goes to the new one. A wrong key gets just `That isn't the key for that name.`, and closes the connection. Keys travel unencrypted.
- A key is 32 hexadecimal digits. If `join` is followed by two words and the second isn't of that form, or by more than two, the client is told that a name is one word, whether or not the name is in use. Its connection stays open, and nothing else changes.
- Anyone who can reach the server may join, and one person may use several names.
- The game remembers 500 players. When it's full, a newcomer replaces any one absent player who has never paid a coin, or is refused if there's none. A purchase that was refused or cost nothing isn't paying.
- A client is disconnected if it's silent for 5 minutes before joining or hosting, sends a line of over 1,024 bytes, or stops reading what it's sent, so that nothing more can be sent for 60 seconds (10 before joining or hosting).
- When the server has no room, a connection that hasn't joined or hosted gives way to a new one once it has been silent for 15 seconds, and usually after 5, when it's told `You were silent for too long.` Only one that hasn't sent a whole line may give way in under 5. Part of a line breaks a silence, and so does slowly reading a backlog of answers. If none can give way, the new one gets `The server is full.`
- The log never shows a height, a point, a cell or a key.

## Other rules of a hosted game
- The host's key has 8 to 32 letters or digits, in ASCII and in either case, or the exit code is 2. It's never logged or sent.
- `host WORD` disconnects any earlier host, who is told `You've joined elsewhere.`, and whatever they had yet to be sent goes to the new one. A wrong word closes the connection. With no word or several, or in a game with no host's key, the answer is `To play, type: join NAME`.
- A wrong word is logged at once as the warning `wrong host key`, unless that was logged less than 10 seconds before. The word is never logged, and guesses are unlimited.
- The host isn't a player. They have no coins or score, take none of the 500 places, and don't count as somebody connected. Their leaving changes nothing. A player may be named `host`, or have a name that's spelled like the host's key.
- The host is sent what every player is sent unasked, without the personal results or `You have N coins.` To each side, the other's commands aren't commands.
- A round opens only by `start`, which needs a connected player and no round under way. The top-up comes then, and the round has its full time, whatever `time` did to the last one.
- `hold` needs a running round, `resume` a held one, and `time` either. At any other moment, they and `start` get `Refused: not now.`, and change nothing. Each that succeeds is logged.
- `time` may shorten a held round, as far as 10 seconds.
- If all 500 players have paid and all have left, no round starts until one of them comes back.
- Players may join and leave during a hold, but the round doesn't close, even if it's waiting for nobody. If it's due to close early, `resume` closes it.
- Whenever the clock isn't running, `probe`, `shared`, `bet` and `done` get `Refused: wait for the host.` The players' other commands still work.
- A badly formed command, such as `time 9` or `probe Z9`, gets its advice at any moment, in place of either refusal.
- `who` sorts its names. It lists as waited for those whom `done` would count, and nobody when no round is under way.
