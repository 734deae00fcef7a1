# Notes

## Open questions about the spec
Should an address's sign-ups still count after a restart? Rule 17 makes no exception, but like the
other limits they're counted in memory, so a restart gives each address another 60. To keep them, the
saved game would have to hold players' addresses.

## Rules that must always hold
These hold in the common yard and in every hosted one.

1. A wall square is dark exactly when some piece blocks its lamp, and asking what casts it names
   exactly those pieces.
2. No two pieces ever overlap.
3. Every piece has support leading down to the ground.
4. Nobody's removal brings down my piece, and a removal that harms nobody else isn't refused for that.
5. While I'm still building, nobody can lift my piece or sweep it away.
6. A preserved performance only ever gives way to a better one.
7. A move that the server has confirmed is never lost, and no piece of junk goes to two players.
8. Nothing but my own move changes what I hold, or takes my piece while I'm building.
9. No new account has its own name as its password.
10. The cart always holds at least three pieces.
11. If my hands are empty and I'm within my own limits, `pick` gives me a piece, whatever other
    players do, provided that it can be saved.
12. Nobody changes my yard unless they're me or, at that moment, my guest.
13. A move in one yard changes no other, and a piece is never in two places among the cart, all hands
    and all yards.
14. No two sculptures ever share a number.
15. Nobody but me can close my yard.
16. Closing a yard changes no other yard, nobody's hands, and nothing that `best` or `replay` shows.
17. A short or common password never uses up a sign-up, and no address gets more than 60 new accounts
    in an hour.
18. While a sculpture keeps its place among the best, nobody's name leaves its entry.
19. A connection hears every open, close, put, lift and bow that others make in its yard, in order, or
    is told that it missed some.

## Other rules
- A piece may be lifted by its builder, or once that builder is away, by anyone who may build in its
  yard. A host's only other power over it is to close the yard, which has the same wait.
- Building, being away and bowing count in each yard separately. Someone who's uninvited keeps their
  pieces there and the rest of their 30 minutes, but can't lift them or bow.
- Someone who may not build in a yard is told so ahead of the game's other refusals, but after a
  badly written command, a missing sign-in or too many moves. They may still `preview` there.
- `open`, `close`, `invite` and `uninvite` are moves. An `open` that doesn't name just one dance, a
  `close` with other words, and a name that no player could have, are refused as badly written: before
  the sign-in is checked, and without counting as a move.
- `invite` and `uninvite` are refused for having no yard, then for an unknown player, and then for a
  51st guest. Naming yourself, or asking for what's already so, succeeds and changes nothing. Nobody
  is told of either, and neither moves a yard up in `yards`.
- `close` is refused for having no yard, and then if anyone else has a piece there and is still
  building, even if they've been uninvited. That refusal names them. The host's own pieces never hold
  it up, and nor does a builder with no piece there.
- A connection in a closed yard is told that its host has no yard ahead of the game's other refusals,
  but after a badly written command, a missing sign-in or too many moves. The host's other connections
  stay there like anyone's, and hear nothing of the close.
- `yards` goes by the order that moves were made in, whatever the clock said.
- Each new sculpture takes the server's next number. A sweep brings the dance after that yard's last.
- A game that was saved before there were hosted yards opens with its yard as the common one, and its
  numbers go on from that sculpture's.
- A lift may leave the lifter's own pieces unsupported. They fall, and are scrapped.
- A sculpture ends when someone bows and each of its builders has bowed or is away. A builder who
  keeps moving keeps it open, and there's no vote or deadline.
- The best performances are those whose shadows match the outlines most closely.
- A dance's outlines are never redrawn. Different outlines would be a new dance with its own list.
- Support ignores weight and balance. Touching at the side or hanging underneath isn't support, and
  nor are two pieces that rest only on each other.
- The yard is the 61 spots that all three lamps shine across, so the square's north-west and
  south-east corners are outside it. A beam passes through the middles of cubes, and one that only
  grazes an edge isn't blocked.
- A piece is placed by its handle, which is its lowest cube: of several, the southernmost and then
  the westernmost. A piece that's put at a level needs no clear path to get there.
- A player holds one piece at a time, and keeps it between visits and from one sculpture to the next.
  They carry it between yards, and whoever puts a piece down becomes its builder.
- A new server's cart has one of each kind of junk. After that, each piece has the next number and
  is of a random kind, whatever brought it. A refused pick brings nothing.
- A saved game whose cart has fewer than three pieces is topped up to three before the server listens.
  If that can't be saved, the server exits with an error.
- A sculpture has one place at most among the best, and needs a score above 0. A tie goes to
  whichever reached that score first, in any yard.
- An entry's names only change when its score rises. Those that are added come last, in the order of
  their first pieces in the yard. A sculpture that lost its place, and earns another, starts afresh.
- An empty yard can't be bowed for.
- If the server's clock is set back to before a builder's last move, their 30 minutes run from the
  next time that anyone puts, lifts or bows in that yard.
- Names and commands ignore case. A name is 1 to 16 letters or digits, beginning with a letter, and a
  password is one word of 8 characters or more that isn't a common one. A lost password can't be reset.
- A sign-up whose password is its name, ignoring case, is refused for that only if there's no other
  reason. An older account with such a password still logs in.
- A connection is closed by a wrong password, a first line that isn't a command, a line over 256
  bytes, a line that takes over ten minutes to arrive, an hour of silence, or a minute in which the
  client's buffers are full and it reads nothing.
- After five wrong passwords for a name, an address has to wait between tries at it. Meanwhile even
  the right password is told that the server is busy.
- There's room for 100,000 players, and an address may try 60 sign-ups an hour, not counting those
  whose name is taken or isn't allowed, or whose password is short or common. One whose password is
  its name counts. An address with none left is told so after any refusal of the name, and ahead of
  any of the password.
- A player may make 120 moves in any minute, and 15 picks a minute after a burst of 20. Moves that
  the game refuses count too. An address has no such limit, since a class may share one.
- A connection's news runs from when it arrived in its yard, and includes bows by players who weren't
  building. Any that it's owed as it leaves comes before the reply to its `visit`, `open` or `close`.
  A player gets no news of their own, even on a second connection.
- A refused `visit`, `open` or `close` leaves a connection where it was.
- A client that falls over 100 of its yard's moves behind is told that it missed some. So may one that
  still hasn't taken its news a minute after the yard's close.
- Within five minutes of its close, or of the server's start, a closed yard takes no more room than
  one that was just opened and closed. That holds even if its host has opened another.
