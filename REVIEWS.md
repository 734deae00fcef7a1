# Reviews

## 2027-01-08, of 8ebfc91
**No bug found.**

Tried on the built server:
- 48,000 random steps by five players in six yards, with a kill every 150 steps, against a separate
  model of the moves, walls, `why`, `best` and news. They never disagreed.
- Odd names, passwords and numbers, pasted and half-sent lines, 55 sign-ups or logins at once, 30
  builders racing before 3,000 watchers, and a stranger's flood of commands.
- 9,000 watchers in one yard (about 0.1 s a move), and a yard with 628 of its 732 cubes filled.
- A disk that refuses writes, a second server on the folder, a linked folder, and games from two older
  servers. An emptied, corrupt or missing data file stops the server from starting. One that's cut
  short opens at an earlier move, and only the log says so.

Pauses and clock changes were tried in simulated scenes.

### For the owner to decide
Each of these was seen, and looks deliberate. Those that could hurt most come first.

1. **A host can't always close.** ann sends `open disco` and `invite bo`, and bo sends `visit ann`,
   `pick 4` and `put c5`. Her `close` gets `no your yard can't close yet. Still building: bo`. The
   ticket has no such refusal. This is the open question in NOTES.md.
2. **An older account whose password is its name is open to anyone,** and no command changes a
   password. A stranger sent `login margarethe margarethe` and `close`. Her yard was scrapped, and her
   own connection heard nothing.
3. **One player can hold up the common yard for good.** eve lifted and put back one tin every 29
   minutes. For the four hours tried, ann could neither lift it nor bring the next dance.
4. **A builder's name can vanish from `best`.** ann sent `pick 3` and `put g5`, and was listed with 12
   points. Once she was away, eve sent `lift 3`, `put g5`, `pick 4` and `put c5`. The entry became 23
   points `by eve`, though half of it was ann's design.
5. **The 30 minutes follow the server's clock.** After it jumped forward an hour, a host's `close`
   scrapped a piece that a guest had only just put. After a clock that was a year fast was put right,
   `uninvite` and a 50-minute wait weren't enough for `lift` or `close`. It took a `bow`, and another
   30 minutes.
6. **One person can use up a shared address's sign-ups.** After 60 lines of `signup zed x`, which took
   2 ms, a proper sign-up from that address was refused. The limit is by the hour.
7. **Some bows aren't news,** though NOTES.md says that a connection is told of the bows in its yard.
   In case 1, ann's `bow` gets `ok you bowed. Still building: bo`, and neither bo nor a visitor hears
   of it. A test expects that of a player who wasn't building, so the note may be what's wrong.

## 2027-01-08, of 279e6cd
**No bug found.** This review looked where the one above didn't.

Tried on the built server:
- 90 games against a separate model of `plan`, the drawing of a held piece, each rotation, 108,000
  `preview`s, and every frame of `dance` and, after a kill, of `replay`. They never disagreed.
- A perfect sculpture of each dance, built by commands with junk from the cart.
- All 100,000 players, each with a yard and a piece in it. The next sign-up was refused, a restart took
  0.6 s, and commands took 2 ms at most.
- Ten kills and shutdowns while 300 players pasted `open`s, with the store rewriting its files along the
  way. No confirmed `open` was lost, and none of the 145,000 numbers was given twice.
- A data folder that was copied, moved, removed or replaced while in use. The copy opens, and in the
  other cases no move is confirmed and then lost. But see 4 below.
- Names that begin other names, and `ok`, `no` and `common`. Passwords with colons, NULs, combining
  accents or 240 bytes, and a login before its sign-up.
- Clients that half-close, even in the middle of a `put`, first lines that resemble HTTP, a million
  commands on one connection, and a close and a new yard during a `dance`.
- A server that's full, at about 14,900 connections. With 9,000 idle in another yard, an `open` took
  0.12 s.
- On the real clock, steady paces of up to 118 moves a minute, and a line left half typed for twelve
  minutes, with and without news.

### For the owner to decide
Each of these was seen, and none is counted as a bug. Those that could hurt most come first.

1. **A classmate can keep one player from logging in.** Someone at ann's address kept reconnecting to
   send `login ann` with a new wrong password. For the 40 seconds tried, all 35 of her own logins got
   `no the server is busy, so try again soon`. bo's all worked. NOTES.md gives the wait, but not that
   someone else can keep it going.
2. **Ten copies of one perfect sculpture close a dance's list for good.** One person, under several
   names, built the same 18 pieces for `sand` ten times. An eleventh perfect sculpture scored
   `122 of 122 points`, and its `replay 14` got `no sculpture 14 isn't among the best`. A tie goes to
   the earlier one, so nothing can get on that list again.
3. **Closed yards still use memory.** With `STET_MEMORY=64M`, about 5,000 players each opened a yard,
   made 100 moves there and closed it. `yards` ended `ok 1 yard in all`, but a sign-up and a login got
   `no the server is busy, so try again soon`. The log named the news as the largest table. After a
   restart the login worked, with 33 MB still in use. This only matters on a small machine.
4. **Copying a backup over a running server's files ruins the game.** Older copies of state.0 and
   state.1 were written into the files in place, as `cp` does. ann's next `put c5` and `pick 1` were
   confirmed, and nothing was logged. After a kill the server wouldn't start: `the journal is damaged`.
   README.md suggests keeping a copy, and doesn't say to stop the server before putting it back.
