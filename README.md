# Hidden Hill

A surveying game for a classroom or a party. Each round has a hidden landscape and a named contour
level. Players buy spot heights, study the map that those suggest, and bet on the cells that the
contour passes through. When betting closes, the bets are settled against the true surface and the
scores are posted.

## Running it

    stet release
    out/main --listen 127.0.0.1:9000 --round 3m --pause 20s

To let other machines in, listen on this machine's network address. `--round` is how long betting
stays open and `--pause` is the time between rounds. Those above are the defaults. Purchases, bets
and settlements are logged to standard error.

## Playing

Connect with any line client, as in `nc 127.0.0.1 9000`. You start with 150 coins.

| Type | To |
|-|-|
| `join ann` | Enter the game. You're given a key, and `join ann KEY` brings you back if you're cut off |
| `probe C4 H7` | Buy spot heights, from A1 to P10, for 2 coins each |
| `map` | Draw a map from the points that you've bought |
| `shared` | Ask the price of the shared map, which is 1 coin for each point that's new to you |
| `shared 20` | Buy the shared map, if it costs no more than 20 coins |
| `bet C4 D4` | Stake 5 coins on each cell. One that the contour crosses pays 15 |
| `done` | Say that you're ready. The round closes early once everyone here has |
| `status`, `scores`, `help`, `quit` | See the time left, the scores or the commands, or leave |

Here's a corner of a map, in a round about the 500 m contour:

        A   B   C   D   E   F   G   H   I   J   K
     1  .   .   .   .   .   -   +   +   +   .   .
                             ~$~         ~~~
     2  .  336  .   .  360  -   +  582  +   .  270
                         ~~~ ~~~         ~~~
     3  .   .  364  -   -  593  +   +   +   .   .

Numbers are heights that you've bought. The other points are guessed from those: `.` is far below
the level, `-` just below, `+` just above and `^` far above. Cells lie between the points, and are
named for their top left corners. `~~~` marks one where the contour seems to run, and `$` is a bet,
here on F1.

## What's proved, and what's tested

These are proved of the game's rules in src/game.stet, for every call that returns:

- Coins never go below zero.
- A purchase or a bet goes through exactly when the round is open and the player can pay (and for
  the shared map, has offered enough). It then costs its price, and changes no other player.
  Otherwise it changes nothing.
- Every height that a player holds is the true one, and they keep it until the next round opens.
- Only a purchase reveals a point. A probe reveals just the points that it names, and the shared map
  just those that somebody has bought.
- A bet stays until its round closes. The close pays for each bet whose cell the contour crosses,
  and leaves no bet to be settled again. Nothing else adds to a player's coins, apart from the
  top-up to 50 when a round opens.

The compiler also checks that only those rules can read the terrain. A map is drawn from a player's
points and bets and the announced level, by code that has no access to the hidden surface.

The rest is only tested: that each command acts for the player who sent it and draws that player's
map, the keys, that rounds close on time, the interpolation, reading commands, and what the replies
and the log say. That a closed round isn't closed again is checked on every call.
