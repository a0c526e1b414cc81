# Notes

## Rules that must always hold
1. My map is drawn only from points that were revealed to me, never from the hidden surface.
2. My coins never go below zero.
3. A purchase or a bet that I can't pay for is refused whole, and costs me nothing.
4. Each of my bets is settled exactly once, against the true surface, when its round closes, even if the server is stopped during that round or just as it closes.
5. A point that I've bought tells me the same, true height for the whole round.
6. Nobody else can spend my coins.
7. Until a round closes, nothing that I'm told depends on a height that wasn't revealed to me.
8. Each round has a new landscape.
9. If I'm connected and reading when a round closes, I'm told my results.
10. If I've paid for something in a round, the others can't close it early until I've said `done` or `quit`.

## Other rules
- Coins carry over from round to round, and they're the score. The game is kept in memory, so stopping the server ends it, along with its coins.
- A stop by Ctrl-C or SIGTERM closes the round if its clock is running, and otherwise settles nothing. No next round is announced or opened, nobody else gets in, and the last thing that a client is sent is `The server is stopping.` One that isn't reading holds up nobody's results, and the server exits within 4 seconds.
- These are public: the round, its level and its clock, everyone's coins, who is here or done, and which points are on the shared map (but not their heights). A player may learn of them, as from the scores or the shared map's price.
- The true surface is never drawn, even at the close, which lists the contour's cells in words.
- A height lasts for its round, since the next has a new landscape.
- Heights are whole metres, and every landscape runs from 100 to 900. The level is 400, 450, 500, 550 or 600, and is chosen without looking at the landscape.
- The contour crosses a cell if one of its corners is below the level and another isn't. A corner that's exactly at the level counts as above it.
- On a map, "just" below or above is from 100 m under the level to 99 m over it. With no points, every point is `?`.
- A player has at most one bet on a cell, and can't take it back. Naming a cell or a point again costs nothing.
- A command with one bad point or cell in it does nothing.
- The shared map holds the points that any player has bought in this round. Buying it reveals them as they stand at that moment, and they stay on the buyer's own map for the round.
- Nothing can be bought or bet between rounds, but the last round's map can still be drawn.
- A player with fewer than 50 coins is topped up to 50 when the next round opens.
- A round's clock doesn't start until somebody who has joined is connected, and then it runs on even if everyone leaves. A round of over 30 seconds gives a warning 30 seconds before it closes.
- A round closes early when somebody is connected and it's waiting for nobody. It waits for each player who hasn't said `done` in it, if they're connected, or if they have a point or a bet in it and didn't last leave by `quit`. `Waiting for N more players.` counts all of those. The deadline closes the round whoever is missing, and the wait doesn't carry into the next round.
- `done` can't be taken back, even by leaving, but the player may go on buying and betting until the close. So a player who is done and comes back to an empty game closes the round, unless it's waiting for someone who was cut off.
- An absent player's bets are settled like anyone's. They aren't sent the results later.
- Players with the same number of coins share a place in the scores.
- A name has 1 to 16 letters, digits, `-` or `_`. Case doesn't matter anywhere, and commas count as spaces.
- Joining with a key disconnects that player's earlier connection, and whatever that had yet to be sent goes to the new one. A wrong key closes the connection. Keys travel unencrypted.
- A key is 32 hexadecimal digits. If `join` is followed by two words and the second isn't of that form, or by more than two, the client is told that a name is one word, whether or not the name is in use. Its connection stays open, and nothing else changes.
- Anyone who can reach the server may join, and one person may use several names.
- The game remembers 500 players. When it's full, a newcomer replaces the poorest absent player who has no points or bets in this round, or is refused if there's none.
- A client is disconnected if it's silent for 5 minutes before joining, sends a line of over 1,024 bytes, or stops reading what it's sent.
- The log never shows a height, a point, a cell or a key.
