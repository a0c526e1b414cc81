# Hidden Hill

A surveying game for a classroom or a party. Each round has a hidden landscape and a named contour
level. Players buy spot heights, study the map that those suggest, and bet on the cells that the
contour passes through. When betting closes, the bets are settled against the true surface and the
scores are posted.

## Running it

    stet release
    out/main --listen 127.0.0.1:9000 --round 3m --pause 20s

`--listen` has to be given. To let other machines in, listen on this machine's network address.
`--round` is how long betting stays open and `--pause` is the time between rounds, and both default
to the times above. Purchases, bets and settlements are logged to standard error.

Ctrl-C, SIGTERM, SIGHUP or closing its terminal stops the server. A round that's under way closes
first, so its bets are settled and the players get their results and the final scores. The game
isn't saved. To have it play on after its terminal closes, start it under `nohup`.

The server exits within 4 seconds of a stop. If the log goes to a pipe that has filled, it waits
nearly 6 seconds more for that to be read, so the limit is then 10 seconds. The players still get
their results at once.

**Run it only for a room whose players you trust to take one name each.** Nothing stops one person
from using several. Three spare names can buy every height for a fourth, and one client can take all
500 places. The game never forgets a player who has paid a coin, so once 500 names have paid, no
newcomer gets in until the server is restarted.

The limit on open files decides how many connections fit. When there's no room, one that hasn't
joined or hosted, and has been silent for 15 seconds or sometimes less, gives way to a new one. A
player's or the host's never does. A client that keeps sending, or joins under many names, can still
fill the server. So can one that sends a flood of lines and then keeps reading the answers slowly.

## Playing

Connect with any line client, as in `nc 127.0.0.1 9000`. You start with 150 coins.

| Type | To |
|-|-|
| `join ann` | Enter the game, with a name of one word. You're given a key, and `join ann KEY` brings you back if you're cut off |
| `probe C4 H7` | Buy spot heights, from A1 to P10, for 2 coins each |
| `map` | Draw a map from the points that you've bought |
| `shared` | Ask the price of the shared map, which is 1 coin for each point that's new to you |
| `shared 20` | Buy the shared map, if it costs no more than 20 coins |
| `shared A1 H5` | Ask the price of a part of it: the rectangle with those opposite corners, edges included |
| `shared A1 H5 12` | Buy that part, if it costs no more than 12 coins |
| `bet C4 D4` | Stake 5 coins on each cell. One that the contour crosses pays 15 |
| `done` | Say that you're ready. The round closes early once everyone has |
| `status`, `scores`, `help`, `quit` | See the time left, the scores or the commands, or leave |

If you're cut off after paying for a point or a bet, the round waits for you until its time is up.
It doesn't wait if you've said `done`, or left by `quit`.

Here's a corner of a map, in a round about the 500 m contour:

        A   B   C   D   E   F   G   H   I   J   K
     1  .   .   .   .   .   -   +   +   +   .   .
                             ~$~         ~~~
     2  .  336  .   .  360  -   +  582  +   .  270
                         ~~~ ~~~         ~~~
     3  .   .  364  -   -  593  +   +   +   .   .

Numbers are heights that you've bought. The other points are guessed from those: `.` is far below
the level, `-` just below, `+` just above and `^` far above. Cells lie between the points, and are
named for their top left corners. `~~~` marks one where the contour seems to run, and `$` is a bet,
here on F1.

The map that comes with a part is guessed from your own points, like any other. So if the shared map
has points outside the part that you don't have, your shades and `~~~` marks may differ from those
of someone who bought it all, even inside the part.

## Hosting

With `--host-key WORD`, a teacher runs the game, and no round starts until they say so. `--pause` is
then unused. WORD has 8 to 32 letters or digits, and case doesn't matter. Keep it off the projector,
and make it hard to guess, since a student can try as many words as they like. The log then says
`wrong host key`, at most once in 10 seconds, and never shows the word.

Connect as a player would, and type `host WORD` in place of `join`. That disconnects any earlier
host. The host isn't a player, and is sent each round's notices, contour and scores.

| Type | To |
|-|-|
| `start` | Open the next round, once a player is connected |
| `hold` | Freeze the round. Its clock stops, nothing can be bought or bet, and it won't close unless the server is stopped |
| `resume` | Restart its clock |
| `time 60` | Set the time left in this round, running or held, from 10 to 3600 seconds |
| `who` | See who is connected, and who the round is waiting for |
| `status`, `scores`, `help`, `quit` | See the time left, the scores or the commands, or leave. Leaving changes nothing, so a hold stays |

## What's proved, and what's tested

Each proof is about one call that returns. None says that a call can't panic, or how long it takes.

### Proved of the game's rules (src/game.stet)

- A new player gets the starting coins, with no points or bets. Coins never go below zero.
- A purchase or a bet goes through exactly when the round is open and the player can pay (and for
  the shared map or a part of it, has offered enough). It then costs its price, and changes no other
  player. Otherwise it changes nothing, and fails with the right reason and price.
- Every height that a player holds is the true one, and they keep it until the next round opens.
- A new round has the landscape and the level that it was opened with, and nobody has a point or a
  bet in it yet.
- Only a purchase reveals a point. A probe reveals just the points that it names, and the shared map
  just those that somebody has bought.
- A part of the shared map reveals just those of its points that lie between the two corners, edges
  included. The buyer pays only for the ones that are new to them, and never more than they offered.
  Reading the corners and the offer from the line is only tested.
- A bet stays until its round closes. The close pays for each bet whose cell the contour crosses,
  and leaves no bet to be settled again. Nothing else adds to a player's starting coins, apart from
  the top-up when a round opens.
- A player counts as having paid from the first coin that they spend, in every later round too.
  Until then they have just the starting coins, with no points or bets.
- The close finds just the cells that the contour crosses, and rightly lists each of a player's bets
  as won or lost. Wording those lists, and sending each player their own, is only tested.

The true height of a point is whatever `Terrain.height_at` returns. That lookup is only tested, and
so are the amounts: the claims take the prices, the payout, the starting coins and the top-up from
the same constants as the code.

### Proved of the hall (src/hall.stet and src/secrecy.stet)

The hall is the part of the server that seats the players, answers their lines and keeps the clock.

- **No answer gives away a height that you haven't bought.** Take two games with different
  landscapes that agree on what's public (NOTES.md says what that is) and on your own coins, points
  and bets. Any command gets you the same points in both, and if their heights agree, the same
  answer. For `done`, the games must also agree on who has quit, and who has a point or a bet.
- Until the round closes, a player's line is answered to its sender alone, with that answer or with
  what was wrong with the line.
- A player's messages are queued in order, unless they're leaving or have fallen too far behind.
  That they then arrive, even if the player joins again from another connection, is only tested.
- **Only your own commands cost you coins,** and only a purchase or a bet that goes through. A
  player's line changes no other player's coins, points or bets, unless it ends the round.
- A command can buy only the points, part or bets that it names, and neither the shared map nor a
  part costs more than you offered. Reading the command from the line is only tested.
- Until the server stops, a name that the game remembers can be joined exactly when its key is
  given. A connection can speak and listen only as the player or host that it came in as.
- Once a player leaves or joins again, their old connection can never speak or listen for them.
  Neither of those unseats anyone else.
- Within a round, the hall never changes the landscape, takes back a point, drops a bet before the
  close, or reopens the betting. When it closes a round, it settles every player.
- **The early close waits for you** while you have a point or a bet in the round, unless you've said
  `done` or `quit`. Only your own line says those for you, and coming back takes back a `quit`. That
  a `done` lapses with its round is only tested.
- Stopping the hall settles every player if a round is running or on hold, and otherwise leaves the
  game as it was.
- **Once you've paid for anything, you're never forgotten,** and nobody's joining changes your key
  or costs you a coin.
- Nobody is forgotten unless the game is full and a newcomer joins. Then it's one absent player who
  has never paid. A new name that comes without a key is refused only if the server is stopping, or
  the game is full and there's no such player.

### Proved of a hosted game (src/hall.stet, src/hosting.stet and src/secrecy.stet)

- **A hold freezes the round.** Unless the server is stopped, only `resume` ends it, and until then
  nothing is bought, bet or settled, and only `time` changes the time left. Nothing is bought, bet
  or settled while the game waits for `start`, either.
- **Only someone who gave the host's key can start, hold, resume or retime a round.** Until the
  server stops, a client becomes the host exactly when their word is the key, and any earlier host
  is then unseated. Neither the players nor the passing of time starts a round, holds one, or moves
  its deadline. Reading the key from the option and the word from the line is only tested.
- Each of those four commands does its job when it comes at the right moment. `start` needs a
  connected player and gives the full time, and `hold` and `resume` keep the time that was left.
- **The host can't spend your coins, or set your time to under 10 seconds.** While a round stays
  under way, no line of theirs changes anyone's coins, points or bets. Of their commands, only
  `resume` can close a round, and only if everyone with a point or a bet has said `done` or `quit`.
- **No answer gives the host a height.** Two games that agree on the round, its level and its clock,
  the scores, who is connected and who is awaited give the host the same answer, whatever their
  landscapes.
- The host's coming and going changes nothing but their own seat.

### What the proofs of the hall and of a hosted game leave out

- **That a round lasts until its deadline is only tested.** So is that players can't move the
  deadline in a game with no host.
- The two proofs that no answer gives away a height assume that both games have the same messages
  waiting to be sent. So they wouldn't catch an answer that copied from another player's messages.
- Those two are also about a single command, so they leave out what's sent unasked: the welcome, the
  start of a round, the warning and the log. Those, and whole rounds of play, are tested by
  replaying them on other landscapes that fit the points that a player bought.
- The proofs trust Stet's `shared_state` to keep the hall from one call to the next.

### Checked

The compiler checks that only the game's rules can read the terrain, that only a player's command
can buy heights, that only the hall's `close_round` can settle a game, that only the clock, a stop
or the early close calls it, that joining and hosting are the only ways to get a seat, and that only
making room for a newcomer forgets a player. It doesn't stop the hall from closing a copy of itself
to look at the result. That a closed round isn't closed again is checked on every call.

Only one function can send a signal, and it's proved to send only SIGTERM, to the server itself.

### Only tested

- That each round has a new landscape, and that keys are random and reach only their owners.
- That the hall passes every purchase and bet on to the game, that rounds close on time or when
  everyone is done, and how many players they wait for. Generated play, with a host and without, is
  compared with a plain model of the game, which also says when a hosted round's warning comes.
- The names that `who` lists, and that the host's key is never logged or sent.
- That a wrong host's key is logged, without the word, and at most once in 10 seconds.
- That a signal stops the hall, that nothing is played after that, and that each connected player
  gets their results first. Generated play is stopped in the middle of a move, by each of the three
  signals. A closed terminal, `nohup` and a log that nobody reads are tried on the built server.
- That a silent connection gives way when the server is full, and that a player's or the host's
  never does. Generated crowds try this on a server with four places.
- That a quote for the shared map or a part is its price at that moment.
- That a part's map is the same as the whole shared map, if its buyer has all the points outside it.
- Reading commands, the map's guesses and shades, the words of the replies and the log, the limit of
  500 players, and getting what a player is told onto their connection.
