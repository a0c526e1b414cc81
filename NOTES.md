# Notes

## Open questions
None.

## Rules that must always hold
1. My map is drawn only from points that were revealed to me, never from the hidden surface. Until a round closes, nothing else that I'm told depends on a height that wasn't revealed to me.
2. My coins never go below zero. A purchase or a bet that I can't pay for is refused whole, and costs me nothing.
3. Each of my bets is settled exactly once, against the true surface, when its round closes, and if I'm connected and reading, I'm told my results. That holds even if the server is stopped during the round or just as it closes, by Ctrl-C, SIGTERM, SIGHUP or closing its terminal. A stop closes a round that's running or on hold, and otherwise settles nothing. No next round is announced or opened, nobody else gets in, and the last thing that I'm sent is `The server is stopping.` A client that isn't reading, a log that can't be written and a repeated SIGHUP hold up none of this.
4. Each round has a new landscape, and a point that I've bought tells me the same, true height for the whole of that round.
5. Nobody else can spend my coins, not even the host.
6. For a part of the shared map, I pay only for the points in my rectangle that are new to me, and never more than I offered.
7. If I have a stake in a round, which means a point or a bet in it, the others can't close it early until I've said `done` or `quit`.
8. Once I've paid for anything, in any round, nobody else's joining can take my name or my coins.
9. Once I've joined or hosted, I'm never disconnected to make room for someone else.
10. Only someone who gave the host's key can start, hold, resume or retime a round. They can't learn a height, or cut my time left to under 10 seconds.
11. While the round is on hold, its clock doesn't run, and nothing is bought, bet or settled, unless the server is stopped.

## Other rules

### The landscape and the maps
- Heights are whole metres, and every landscape runs from 100 to 900. The level is 400, 450, 500, 550 or 600, and is chosen without looking at the landscape.
- The contour crosses a cell if one of its corners is below the level and another isn't. A corner that's exactly at the level counts as above it.
- On a map, "just" below or above is from 100 m under the level to 99 m over it. With no points, every point is `?`.
- The true surface is never drawn, even at the close, which lists the contour's cells in words.
- These are public: the round, its level and its clock, everyone's coins, who is here or done, who the round is waiting for, whether an absent player has a stake or has quit, and which points are on the shared map (but not their heights). A player may learn of them, as from the scores, or from a quote for the shared map or a part, which is free.
- The log never shows a height, a point, a cell or any key.

### Buying and betting
- A player with fewer than 50 coins is topped up to 50 when the next round opens.
- Players with the same number of coins share a place in the scores.
- A player has at most one bet on a cell, and can't take it back. Naming a cell or a point again costs nothing.
- A badly formed command, such as `time 9` or one with a single bad point or cell, does nothing. It gets its advice at any moment, in place of a refusal.
- Buying the shared map reveals its points as they stand at that moment, and they stay on the buyer's own map for the round. An offer that's too low is refused for that, ahead of a lack of coins.
- A part's corners may come in either order, and it may be one row, one column, one point or the whole grid. Its quote names the top left corner and then the bottom right. It's refused, kept and logged like the whole shared map, but its quote and its refusal for a low offer call it `that part`.
- A part's shades and `~~~` marks match the whole shared map's if its buyer now holds all of that map's points. Otherwise, only the cells whose four corners they hold are sure to match.
- If `shared` is followed by two or three words, the first two are corners, and a bad corner gets its advice ahead of a bad offer. One word is an offer, and four or more aren't a command.
- Nothing can be bought or bet between rounds, but the last round's map can still be drawn.

### Rounds
- Without a host, a round's clock starts once somebody who has joined is connected. In any game, it runs on even if everyone leaves.
- The warning comes each time that the running clock falls from above 30 seconds to 30, and never from `time` itself.
- A running round closes early when a player is connected and it's waiting for nobody. It waits for each player who hasn't said `done` in it, if they're connected, or if they have a stake and didn't last leave by `quit`. `Waiting for N more players.` counts all of those. The wait doesn't carry into the next round.
- `done` can't be taken back, even by leaving, but the player may go on buying and betting until the close. So a player who is done and comes back to an empty game closes the round, unless it's waiting for someone who was cut off.
- An absent player's bets are settled like anyone's. They aren't sent the results later.

### Joining and connections
- A name has 1 to 16 letters, digits, `-` or `_`. Case doesn't matter anywhere, and commas count as spaces.
- A key is 32 hexadecimal digits, and travels unencrypted. If `join` is followed by two words and the second isn't of that form, or by more than two, the client is told that a name is one word, whether or not the name is in use. Its connection stays open, and nothing else changes.
- Joining with a key, or hosting, disconnects that player's or the host's earlier connection, which is told `You've joined elsewhere.` Whatever it had yet to be sent goes to the new one.
- A wrong key gets just `That isn't the key for that name.`, and a wrong host's key `That isn't the host's key.` Either closes the connection.
- When the game is full, a newcomer replaces any one absent player who has never paid a coin, or is refused if there's none. A purchase that was refused or cost nothing isn't paying.
- A client is disconnected if it's silent for 5 minutes before joining or hosting, sends a line of over 1,024 bytes without its ending, or stops reading what it's sent, so that nothing more can be sent for 60 seconds (10 before joining or hosting).
- A silent connection that gives way in a full server usually does so after 5 seconds, when it's told `You were silent for too long.` Only one that hasn't sent a whole line may give way in under 5. Part of a line breaks a silence. If none can give way, the new one gets `The server is full.`

### A hosted game
- The host's key is in ASCII, and is never sent. One of the wrong form makes the server exit with code 2.
- `host` with no word or several, or in a game with no host's key, gets `To play, type: join NAME`.
- A wrong word is logged at once, as a warning, unless one was logged less than 10 seconds before.
- The host has no coins or score, takes none of the 500 places, and doesn't count as somebody connected. A player may be named `host`, or have a name that's spelled like the host's key.
- The host is sent what every player is sent unasked, without the personal results or `You have N coins.` To each side, the other's commands aren't commands.
- `start` needs no round to be under way, `hold` a running one, `resume` a held one, and `time` either. At any other moment they get `Refused: not now.`, and change nothing. Each that succeeds is logged.
- A round starts with its full time, whatever `time` did to the last one. If all 500 players have paid and all have left, none starts until one of them comes back.
- Players may join and leave during a hold, but the round doesn't close, even if it's waiting for nobody. If it's due to close early, `resume` closes it.
- Whenever the clock isn't running, `probe`, `shared`, `bet` and `done` get `Refused: wait for the host.`
- `who` sorts its names. It lists as waited for those whom `done` would count, and nobody when no round is under way.
