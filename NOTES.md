# Notes

## Open questions
- **Is the true surface shown when a round closes?** The spec says that no map ever comes from it, so no map of it is drawn. The close lists the cells that the contour crossed, in words.
- **What are "the points that everyone has revealed"?** They're taken to be the points that any player has bought in this round. Buying the shared map reveals those to its buyer, as they stand at that moment.
- **How long does a point keep its height?** For its round, since each round has a new landscape.
- **Do coins last from round to round?** Here they do, and they're the score.

## Rules that must always hold
1. My map is drawn only from points that were revealed to me, never from the hidden surface.
2. My coins never go below zero.
3. A purchase or a bet that I can't pay for is refused whole, and costs me nothing.
4. Each of my bets is settled exactly once, against the true surface, when its round closes.
5. A point that I've bought tells me the same, true height for the whole round.
6. Nobody else can spend my coins.
