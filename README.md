# Hidden Hill

Hidden Hill is a surveying game for a classroom or a party. One person runs this server, and the
players connect to it from their terminals. Each round has a hidden landscape and a named contour
level. Players buy spot heights, study the map that those suggest, and bet on the cells that the
contour passes through. The bets are then settled against the true surface, and the scores are
posted.

## A first game

Build the server, which takes a few minutes the first time, and start it:

    stet release
    out/main --listen 127.0.0.1:9000 2> game.log

In another terminal, connect with `nc 127.0.0.1 9000` or any other line client. Type the five lines
that are marked `>`, without the mark. Each `[...]` stands for lines that are left out here.

    Hidden Hill. To play, type: join NAME
    > join ann
    Welcome, ann. If you're cut off, come back with:
      join ann 8d7f4a20b048c258fb86da38b79cde98
    [...]
    Round 1: find the 450 m contour. 3:00 left. You have 150 coins.
    > probe C2 G2 K2 C5 G5 K5
      C2 is 258 m  G2 is 740 m  K2 is 397 m  C5 is 100 m  G5 is 457 m  K5 is 565 m
    You paid 12 coins, and have 138.
    > map
    The 450 m contour, guessed from 6 points:
        A   B   C   D   E   F   G   H   I   J   K   L   M   N   O   P
     1  .   .   .   .   +   ^   ^   ^   ^   -   -   -   -   -   -   +
                     ~~~                 ~~~                 ~~~ ~~~
     2  .   .  258  .   +   ^  740  ^   ^   -  397  -   -   -   +   +
                     ~~~ ~~~             ~~~             ~~~ ~~~
     3  .   .   .   .   -   ^   ^   ^   +   -   -   -   -   +   +   +
    [...]
    > bet E2 I2
    2 new bets. You paid 10 coins, and have 128.
    > done
    Everyone is done.
    Round 1 has closed. The 450 m contour ran through:
      D1  J1  N1  D2  E2  J2  K2  N2  O2  E3  K3  L3  O3  E4  F4  L4  O4  F5  G5
    [...]
    Scores:
       1. ann                143
    You were right about:
      E2
    You were wrong about:
      I2
    Your bets paid 15 coins.
    Round 2 starts in 0:20. You have 143 coins.

Your landscape will be a different one, so the heights, the map, the contour's cells and the bets
that win will differ, and you'll end with 128, 143 or 158 coins. The level and your key are random
too. The rest will be as shown. When you've had enough, press Ctrl-C in the server's terminal.

## Playing

You start with 150 coins. They carry over from round to round, and they're your score.

| Type | To |
|-|-|
| `join ann` | Enter the game, with a name of one word. You're given a key, and `join ann KEY` brings you back if you're cut off |
| `probe C4 H7` | Buy spot heights, from A1 to P10, for 2 coins each |
| `map` | Draw a map from the points that you've bought |
| `shared` | Ask the price of the shared map, which is 1 coin for each point that's new to you |
| `shared 20` | Buy the shared map, if it costs no more than 20 coins |
| `shared A1 H5` | Ask the price of a part of it: the rectangle with those opposite corners, edges included |
| `shared A1 H5 12` | Buy that part, if it costs no more than 12 coins |
| `bet C4 D4` | Stake 5 coins on each cell. One that the contour crosses pays 15 |
| `done` | Say that you're ready. The round closes early once everyone has |
| `status`, `scores`, `help`, `quit` | See the time left, the scores or the commands, or leave |

If you're cut off after paying for a point or a bet, the round waits for you until its time is up.
It doesn't wait if you've said `done`, or left by `quit`.

On a map, the numbers are heights that you've bought. The other points are guessed from those: `.`
is far below the level, `-` just below, `+` just above and `^` far above. Cells lie between the
points, and are named for their top left corners. `~~~` marks one where the contour seems to run,
and `$` one that you've bet on.

The shared map holds the points that anyone has bought in this round. The map that comes with a part
of it is guessed from your own points, like any other. So if the shared map has points outside the
part that you don't have, your shades and `~~~` marks may differ from those of someone who bought it
all, even inside the part.

## Running it for a class

`--listen` has to be given. To let other machines in, listen on this machine's network address.
`--round 3m` says how long betting stays open and `--pause 20s` is the time between rounds, and
those are the defaults. Purchases, bets and settlements are logged to standard error.

Ctrl-C, SIGTERM, SIGHUP or closing its terminal stops the server. A round that's under way closes
first, so its bets are settled and the players get their results and the final scores. To have it
play on after its terminal closes, start it under `nohup`.

With `--host-key WORD`, a teacher hosts the game, and no round starts until they say so. `--pause`
is then unused. WORD has 8 to 32 letters or digits, and case doesn't matter.

Connect as a player would, and type `host WORD` in place of `join`. That disconnects any earlier
host. The host isn't a player, and is sent each round's notices, contour and scores.

| Type | To |
|-|-|
| `start` | Open the next round, once a player is connected |
| `hold` | Freeze the round. Its clock stops, nothing can be bought or bet, and it won't close unless the server is stopped |
| `resume` | Restart its clock |
| `time 60` | Set the time left in this round, running or held, from 10 to 3600 seconds |
| `who` | See who is connected, and who the round is waiting for |
| `status`, `scores`, `help`, `quit` | See the time left, the scores or the commands, or leave. Leaving changes nothing, so a hold stays |

## Limits

- **Run it only for a room whose players you trust to take one name each.** Nothing stops one person
  from using several. Three spare names can buy every height for a fourth.
- The game has 500 places, and one client can take them all. It never forgets a player who has paid
  a coin, so once 500 names have paid, no newcomer gets in until the server is restarted.
- The game isn't saved, so stopping the server ends it.
- Keep the host's key off the projector, and make it hard to guess, since a student can try as many
  words as they like. The log then says `wrong host key`, at most once in 10 seconds, and never
  shows the word.
- The host's key shows in `ps`, so anyone who can sign in to the server's machine can read it.
- Keep the log by `2> game.log`, and not through `tee`. Ctrl-C ends `tee` before the last
  settlements are written.
- The server exits within 4 seconds of a stop. If the log goes to a pipe that has filled, it waits
  nearly 6 seconds more for that to be read, so the limit is then 10 seconds, and lines that are
  still unread are lost. The players get their results at once either way.
- A server that's process 1, as in a container, ignores SIGHUP.
- The limit on open files decides how many connections fit. When there's no room, one that hasn't
  joined or hosted, and has been silent for 15 seconds or sometimes less, gives way to a new one. A
  player's or the host's never does. A client that keeps sending, or joins under many names, can
  still fill the server. So can one that sends a flood of lines and then keeps reading the answers
  slowly.

## What's proved, and what's only tested

`stet prove` checks the proofs, and `stet test --scripts` runs the tests. Each rule in bold is
proved, and what its proof leaves out comes after it.

- **Your coins never go below zero, and only your own commands spend them. A purchase or a bet gets
  just what you named, at its price and within your offer, or else it changes nothing.** The prices
  themselves are only tested. So is that a quote matches them, and that the server passes on every
  purchase and bet that you can pay for.
- **A height that you buy is the true one, and you keep it for the round.** Looking it up in the
  landscape is only tested, and so is that each round has a new one.
- **No answer gives you a height that you haven't bought, or gives the host any.** This is about one
  command, and wouldn't catch an answer that copied from the messages waiting for another player.
  Whole rounds, the log and what's sent unasked are only tested, by replaying them on other
  landscapes.
- **A bet stays until its round closes, and is then settled once, against the true surface. Stopping
  the game closes a round that's under way.** That a round isn't closed twice is checked on every
  call. That a signal stops the game, and that your results reach you, are only tested.
- **If you have a point or a bet, the round waits for your `done` or `quit` before it closes
  early.** That a `done` lapses with its round is only tested. So is that a round otherwise lasts
  until its deadline, and that players can't move the deadline in a game with no host.
- **While the game remembers you, only your key gets your name, and once you've paid for anything,
  you're never forgotten.** That keys are random and reach only their owners is only tested.
- **Only someone who gave the host's key can start, hold, resume or retime a round, and they can't
  set your time to under 10 seconds. Nothing is bought, bet or settled on hold, unless the server is
  stopped.** That the key is never shown, and that guesses are logged, are only tested.

Each proof is about one call that returns, and none says that a call can't panic or how long it
takes. They trust Stet's `shared_state` to keep the game from one call to the next. Reading your
lines and the options, the words of the replies, the map's guesses, the limits above and everything
about connections are only tested. The tests also compare generated play with a plain model of the
game, and run the built server with 500 players.
