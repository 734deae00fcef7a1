# Reviews

## 2027-01-08, of 8ebfc91
**No bug found.**

Tried on the built server:
- 48,000 random steps by five players in six yards, with a kill every 150 steps, against a separate
  model of the moves, walls, `why`, `best` and news. They never disagreed.
- Odd names, passwords and numbers, pasted and half-sent lines, 55 sign-ups or logins at once, 30
  builders racing before 3,000 watchers, and a stranger's flood of commands.
- 9,000 watchers in one yard (about 0.1 s a move), and a yard with 628 of its 732 cubes filled.
- A disk that refuses writes, a second server on the folder, a linked folder, and games from two older
  servers. An emptied, corrupt or missing data file stops the server from starting. One that's cut
  short opens at an earlier move, and only the log says so.

Pauses and clock changes were tried in simulated scenes.

### For the owner to decide
Each of these was seen, and looks deliberate. Those that could hurt most come first.

1. **A host can't always close.** ann sends `open disco` and `invite bo`, and bo sends `visit ann`,
   `pick 4` and `put c5`. Her `close` gets `no your yard can't close yet. Still building: bo`. The
   ticket has no such refusal. This is the open question in NOTES.md.
2. **An older account whose password is its name is open to anyone,** and no command changes a
   password. A stranger sent `login margarethe margarethe` and `close`. Her yard was scrapped, and her
   own connection heard nothing.
3. **One player can hold up the common yard for good.** eve lifted and put back one tin every 29
   minutes. For the four hours tried, ann could neither lift it nor bring the next dance.
4. **A builder's name can vanish from `best`.** ann sent `pick 3` and `put g5`, and was listed with 12
   points. Once she was away, eve sent `lift 3`, `put g5`, `pick 4` and `put c5`. The entry became 23
   points `by eve`, though half of it was ann's design.
5. **The 30 minutes follow the server's clock.** After it jumped forward an hour, a host's `close`
   scrapped a piece that a guest had only just put. After a clock that was a year fast was put right,
   `uninvite` and a 50-minute wait weren't enough for `lift` or `close`. It took a `bow`, and another
   30 minutes.
6. **One person can use up a shared address's sign-ups.** After 60 lines of `signup zed x`, which took
   2 ms, a proper sign-up from that address was refused. The limit is by the hour.
7. **Some bows aren't news,** though NOTES.md says that a connection is told of the bows in its yard.
   In case 1, ann's `bow` gets `ok you bowed. Still building: bo`, and neither bo nor a visitor hears
   of it. A test expects that of a player who wasn't building, so the note may be what's wrong.
