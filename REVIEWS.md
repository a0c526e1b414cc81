# Reviews

## 2027-01-07, at da5d172

**No bug found.**

### For the owner to decide

README.md or NOTES.md names each of these gaps. Each was seen on the built server.

1. **A part's contour can differ from the whole shared map's,** though the ticket asks that they
   match. Bob sends `probe A1 H5 I1 I3 I5 A6 D6 P10`, Ann sends `shared A1 H5 2`, and Cy sends
   `shared 8`. Their `~~~` marks differed inside A1 to H5 on 37 of 40 landscapes, and nothing on
   Ann's screen says why. Matching would break SPEC.md's rule that a map comes only from its
   viewer's points. This is the open question in NOTES.md.
2. **One client can erase a player who was cut off.** Ann has 54 coins, and drops in round 2 before
   buying anything. One client then joins under 500 names, which took under a second. Ann's coins
   are gone, and her true key gets `That isn't the key for that name.`
3. **Spare names win the game.** Three of them bought all 160 heights, and a fourth bet on 30 sure
   cells and went from 150 coins to 450.
4. **Guessing the host's key is quick, and leaves no trace.** One client tried about 3,800 words a
   second, and the log showed none of them. A key that's a dictionary word would last under a
   minute. Whoever finds it displaces the teacher.
5. **Closing the server's terminal settles nothing.** Only Ctrl-C and SIGTERM close the round. After
   `bet A1` and a SIGHUP, the player was disconnected with no results or final scores, and the log
   had no settlement. Rule 4 in NOTES.md says "even if the server is stopped".

### What was tried

- 9,000 random moves by five players over 150 hosted rounds, against a separate model: probes, bets,
  parts and whole maps at offers around the price, holds, resets and rejoining. Coins, quotes, the
  heights and bets on each map, and the payouts all agreed. So did the contour, wherever a cell's
  four corners had been bought.
- 20,000 rounds in a row. No contour came twice, no cell was worth a blind bet at any level (31% at
  best, where 33% breaks even), and the server ended at 3 MB.
- Odd lines: corners in any order, signs, leading zeros, huge numbers, tabs, commas, text that isn't
  ASCII or UTF-8, 1,024 and 1,025 bytes, half a line, HTTP requests, and wrong or upper-case keys.
  Also the shortest and very long times for `--round` and `--pause`, and bad host's keys.
- 500 players with 128 or more points each, whose round ended by a `quit`, a stop, two stops, and a
  stop with 60 commands queued for each. Everyone still there got results, and the log had 500
  settlements.
- A stop racing ten `done`s, 40 times; 20 clients flooding `map`; a client that stopped reading and
  rejoined; and a hold of over five minutes, with half a line waiting.
- A log that nobody reads. Play went on, but the stop took 5.6 seconds, where NOTES.md says 4. That
  looks like the library's way of logging, so it isn't counted.

### What the proofs let through

With all of these slips in a scratch copy, `stet prove --thorough` still passed. None of them is in
the program, and the tests weren't run against them.

- `help`, a player's or the host's, answers with the text that's queued for another player, which
  may hold heights. The secrecy claims compare only games whose players have the same text queued.
- In a game with no host, one player's `done` moves the deadline to now, and so ends the round for
  everyone.
- The clock closes a round 9 seconds before its deadline, so the host's `time 10` leaves 1 second.
- Joining again throws away what was queued for the player, such as their results.

## 2027-01-07, a second review, at 500517c

**No bug found.** This one ran the release build, and looked where the first hadn't.

### For the owner to decide

The five gaps above still stand, since no code has changed. These were seen too.

1. **Free quotes let a player bet on someone else's survey.** NOTES.md makes it public which points
   are on the shared map, and `shared C4 C4` tells that for one point. Ann probes 12 spread points,
   and then the corners of five `~~~` cells. Eve quotes all 160 points, buys nothing, and bets on
   each cell whose four corners are on the shared map. Over 200 games she won 53% of 1,119 bets,
   where a blind bet won 28% and 33% breaks even. That's 16 coins a round. No height is given away.
2. **One client can keep out the teacher and a player who was cut off,** without taking a name. With
   a limit of 1,024 open files, it opened 704 connections and sent a blank line on each. `host WORD`
   and `join ann KEY` then both got `The server is full.`, with the round on hold. With a limit of
   256, it took 160. Connections that send nothing do give way. This is the library's way of holding
   off callers, so it isn't counted.
3. **A log that's piped to `tee` lacks the last round's settlements.** Run the server with
   `2>&1 | tee game.log`, send `bet A1`, and press Ctrl-C, which ends `tee` too. The player gets
   their results, but the file ends at `placed bets`. README.md could suggest `2> game.log`.
4. **The host's key stays in the server's command line,** where `ps` would show it. That matters if
   students can sign in to the machine that runs the game.

### What was tried

- 44,000 random moves over 900 rounds with no host, on the real clock, against a separate model:
  `done`, `quit`, dropped and reset connections, rejoining, the early close, top-ups, an empty game
  between rounds, and a stop after everyone had left. Coins, scores, the number awaited and the
  log's count of settlements all agreed.
- 7,000 of those players' maps, redrawn with exact fractions. One differed, by rounding: with 614 at
  K1, 284 at F3 and a level of 450, H2's guess is exactly 350, and is shaded `.` and not `-`. It's
  only a guess, so that isn't counted.
- Other clients: typing a byte at a time across a round's close, telnet's opening bytes, a byte
  order mark, backspaces, upper case, a half-closed connection, a last line with no end, and 5,000
  bets sent after `quit`.
- 30 stops while every player, and in half of them the host, sent lines without a break. All got
  their results and then `The server is stopping.` So did a player whose server logged to a full
  disk. Clients that hadn't joined, even with half a line typed, got that last line too.
- A full game in which 20 players flooded `bet`, `shared`, `shared 999` or `scores`. Another player's
  answers took under 10 ms. A host's flood cut off a player who wasn't reading, and not one who was.
- 75 connections giving one player's key at once, each with a probe; rejoining before and after a
  close while the old connection had stopped reading; and an old key after a restart.
- The server suspended past a deadline with a bet waiting, the 30-second warning and the 5-minute
  silence on the real clock, IPv6, a port in use, and misspelled options, which don't echo the key.
