# Notes

## Rules that must always hold
These hold in the common yard and in every hosted one.

1. A wall square is dark exactly when some piece blocks its lamp, and asking what casts it names
   exactly those pieces.
2. No two pieces ever overlap.
3. Every piece has support leading down to the ground.
4. Nobody's removal brings down my piece, and a removal that harms nobody else isn't refused for that.
5. Nothing but my own move changes what I hold. While I'm still building, nothing else takes my piece
   either: not a lift, a sweep or a host's close.
6. A move that the server has confirmed is never lost.
7. The cart gives out each piece just once, and a piece is never in two places among the cart, all
   hands and all yards.
8. The cart always holds at least three pieces.
9. If my hands are empty and I'm within my own limits, `pick` gives me a piece, whatever other
   players do, provided that it can be saved.
10. Nobody changes my yard unless they're me or, at that moment, my guest, and only I can close it.
11. A move changes one yard at most. A close also changes nobody's hands, and nothing that `best` or
    `replay` shows.
12. A connection hears every open, close, put, lift and bow that others make in its yard, in order, or
    is told that it missed some.
13. No two sculptures ever share a number.
14. A preserved performance only ever gives way to a better one.
15. While a sculpture keeps its place among the best, nobody's name leaves its entry.
16. No new account has its own name as its password, ignoring case.
17. A short or common password never uses up a sign-up, and while the server runs, no address gets more
    than 60 new accounts in an hour. No addresses are saved, so a restart gives each another 60.

## Other rules

### The yard and its pieces
- The yard is the 61 spots that all three lamps shine across, so the square's north-west and
  south-east corners are outside it. A beam passes through the middles of cubes, and one that only
  grazes an edge isn't blocked.
- Support ignores weight and balance. Touching at the side or hanging underneath isn't support, and
  nor are two pieces that rest only on each other.
- A piece is placed by its handle, which is its lowest cube: of several, the southernmost and then
  the westernmost. A piece that's put at a level needs no clear path to get there.
- A player keeps the piece that they hold between visits, and from one sculpture to the next. Whoever
  puts a piece down becomes its builder.
- A new server's cart has one of each kind of junk. After that, each piece has the next number and
  is of a random kind, whatever brought it. A refused pick brings nothing.
- Each new sculpture takes the server's next number. A sweep brings the dance after that yard's last.

### Builders, hosts and guests
- Building, being away and bowing count in each yard separately. Someone who's uninvited keeps their
  pieces there and the rest of their 30 minutes, but can't lift them or bow.
- If the server's clock is set back to before a builder's last move, their 30 minutes run from the
  next time that anyone puts, lifts or bows in that yard.
- Someone who may not build in a yard may still `preview` there.
- An `invite` or `uninvite` that names its host, or asks for what's already so, succeeds and changes
  nothing.
- `yards` goes by the order that moves were made in, whatever the clock said.
- A refused `visit`, `open` or `close` leaves a connection where it was. After a close, the host's
  other connections stay in the closed yard like anyone's.

### The best performances
- A sculpture has one place at most among the best, and needs a score above 0. A tie goes to
  whichever reached that score first, in any yard.
- The names that an entry gains come last, in the order of their first pieces in the yard. A sculpture
  that lost its place, and earns another, starts afresh.
- A dance's outlines are never redrawn. Different outlines would be a new dance with its own list.

### News
- A connection's news runs from when it arrived in its yard, and includes bows by players who weren't
  building. Any that it's owed as it leaves comes before the reply to its `visit`, `open` or `close`.
  A player gets no news of their own, even on a second connection. Nobody is told of an `invite` or
  an `uninvite`.
- A client that falls over 100 of its yard's moves behind is told that it missed some. So may one that
  still hasn't taken its news a minute after the yard's close.

### Names and passwords
- Names and commands ignore case. A name is 1 to 16 letters or digits, beginning with a letter, and a
  password is one word of 8 characters or more that isn't a common one.
- After five wrong passwords for a name, an address has to wait between tries at it. Meanwhile even
  the right password is told that the server is busy.

### Limits
- A player may make 120 moves in any minute, and 15 picks a minute after a burst of 20. Moves that
  the game refuses count too, but badly written ones don't. An address has no such limit, since a
  class may share one.
- There's room for 100,000 players.
- A sign-up whose name is taken or isn't allowed doesn't count toward its address's 60. One whose
  password is its name does.
- A connection is closed by a wrong password, a first line that isn't a command, a line over 256
  bytes, a line that takes over ten minutes to arrive, an hour of silence, or a minute in which the
  client's buffers are full and it reads nothing.
- Within five minutes of its close, or of the server's start, a closed yard takes no more room than
  one that was just opened and closed. That holds even if its host has opened another.

### The order of refusals
A command that could be refused for several reasons is told the first. Being badly written always
comes first, and that includes an `open` that doesn't name just one dance, a `close` with other words,
and a name that no player could have. The rest come in this order:

- **A move or a view:** a missing sign-in, too many moves, a closed yard, a yard where the player may
  not build, and then the game's other reasons. For `invite` and `uninvite`, those are having no yard,
  an unknown player and a 51st guest. For `close`, they're having no yard, and then others who are
  still building there, whom it names.
- **A sign-up:** a name that's taken, an address with no sign-ups left, a short or common password, no
  room for more players, and a password that's the name.

### Older saved games
- A game from before there were hosted yards numbers its sculptures on from the one that it was at.
- A game whose cart has fewer than three pieces is topped up to three before the server listens. If
  that can't be saved, the server exits with an error.
