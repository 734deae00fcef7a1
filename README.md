# The Junk Heap Dancer

A TCP server where players stack rubbish into a shared sculpture, in the common yard or in one that
a player hosts. Three lamps light it in turn, and its three shadows are the frames of a dance. Each
wall bears the outline of a pose, and every cube casts on all three walls, so a piece that completes
one shadow may ruin another.

```text
     north wall            east wall             corner wall
12  |      ::::::  ::  |  |  ::  ::::::      |  |  ::  ::::::  ::  |
11  |      ::::::  ::  |  |  ::  ::::::      |  |  ::  ::::::  ::  |
10  |        ::    ::  |  |  ::    ::        |  |  ::    ::    ::  |
 9  |  ::::::::::::::  |  |  ::::::::::::::  |  |  ::::::::::::::  |
 8  |      ::::::      |  |      ::::::      |  |      ::::::      |
 7  |      ::::::      |  |      ::::::      |  |      ::::::      |
 6  |      ::::::      |  |      ::::::      |  |      ::::::      |
 5  |    ##########    |  |::::::::##::      |  |    ##########    |
 4  |    ::      ##    |  |        ##        |  |    ##      ::    |
 3  |    ::      ##    |  |        ##        |  |    ##      ::    |
 2  |    ::      ##    |  |        ##        |  |    ##      ::    |
 1  |  ::::      ##::  |  |      ::##::      |  |  ::##      ::::  |
    +------------------+  +------------------+  +------------------+
     a b c d e f g h i     9 8 7 6 5 4 3 2 1     r s t u v w x y z
## dark    XX dark, but outside the outline    :: still to darken
ok you put broom 4 at c5 5: +11, 23 of 123 points
```

## Running it

    stet build
    tmp/main --listen 127.0.0.1:7000 --data data

Connect with any line-by-line client, such as `nc 127.0.0.1 7000`. On a new server, these lines build
the sculpture above, ask about it and watch it dance. Nothing is encrypted, so don't use a password
that you use anywhere else.

    signup ann rusty-kettle
    cart
    pick 3
    put g5
    pick 4
    put c5
    why e 5
    dance

A game that an older server saved still opens, and one from before there were hosted yards has its
yard as the common one. The older server may not read it after that, so take a copy first if you may
go back.

## Taking a copy, and putting it back

**Confirmed moves are only safe while nothing else writes in the data folder.** If you copy files into
it while the server is running, the server won't notice. It goes on confirming moves, but they may be
lost, and it may not start again.

To take a copy, stop the server with SIGTERM, as `kill` does, and wait until it has exited. Copy the
whole folder to a name that isn't in use, and then start the server again. The copy holds password
hashes, and `-a` keeps it private.

    cp -a data data-copy

To put it back, stop the server and wait in the same way. Replace the whole folder, so that no newer
file is left among the old ones, and only then start the server. Every move and sign-up since the copy
is undone.

    mv data data-replaced
    cp -a data-copy data

## Playing

`help` lists every command. Anyone may watch, and only building needs `signup` or `login`.

- **Get junk.** The `cart` holds ten pieces, and brings another every three seconds if it has room.
  It never has fewer than three, since a pick that would leave two brings another at once.
  `pick 4` takes piece 4, and plain `pick` takes the lowest-numbered piece that's there at that
  moment, so nobody can snatch it first. Then `turn`, `tip` or `roll` it, or `toss` it away.
- **Stack it.** Spots run from a to i going east, and 1 to 9 going north, on levels 1 to 12. `plan`
  shows the yard from above, and marks where a cube would help. `put e5` lowers your piece until it
  lands, `put e5 3` fits it in at level 3, and `preview` tries either. One cube on the ground, or on
  top of a supported piece, is enough to hold a piece up.
- **Read the shadows.** The lamps are in the south, the west and the north-east. `look` shows the
  walls, and `dance` animates them. `why e 5` names what casts the square in column e at level 5. A
  dark square gains a point inside its outline, and loses one outside it.
- **Undo.** `lift` takes a piece back into your hands. It's refused if someone else's piece would be
  left unsupported. Your own unsupported pieces fall, and are scrapped.
- **Finish.** You count as building for 30 minutes after you put or lift a piece, or until you `bow`.
  After that, others may lift your pieces. A bow sweeps the yard for the next of three dances, if
  nobody with a piece in it is still building. The 30 minutes go by the server's clock, so when
  that jumps forward, even to correct it, builders may count as away early.
- **Be remembered.** Each sculpture's best moment is recorded as it's built. `best` lists the top ten
  for each dance, and `replay` plays one. All yards compete for the same places. An entry names
  everyone who had a piece in the sculpture at any time that its listed score rose.
- **Host a yard.** `open disco`, `open ballet` or `open sand` opens your one yard with that dance, and
  takes you there. If it's open already and empty, that begins a new sculpture. Only you and your
  guests may put, lift or bow there. `invite bo` and `uninvite bo` change your guests, wherever you
  are, and there's room for 50.
- **Close it.** `close` closes your yard, wherever you are. Its pieces are scrapped and its guests are
  forgotten, but its places among the best are kept. It's refused while someone else with a piece
  there is still building, so have them `bow`, or `uninvite` them and wait out their 30 minutes. If
  you were in it, you go to the common yard. Anyone else stays, and is told that you have no yard
  until they go elsewhere or you `open` a new one.
- **Go visiting.** Each connection starts in the common yard, where every player may build. Anyone
  may `visit ann`, and plain `visit` goes back. `yards` lists the common yard, and the twenty hosted
  ones with the latest open, put, lift or bow. What you see and build is in the yard that you're in.
  There's one cart, and you carry your piece with you.

A reply's last line begins with `ok` or `no`. Lines that begin with `*` come between replies, and
mostly tell you what other players did in the yard that you're in.

## What's proved

- **Every yard.** No two pieces overlap, and each has support leading down to the ground. This also
  holds for the sculptures that are preserved.
- **Shadows.** The squares that count as dark are exactly those where a piece blocks the lamp's beam.
  The pieces found for `why` are exactly those that block it, each once, nearest the lamp first.
  Drawing the walls and wording the answer are only tested.
- **The score.** It's a point for each dark square inside the outline, less one for each outside it,
  and only an exact match gets the perfect score. Reading the outlines from their drawings is only
  tested.
- **One place for each piece.** A piece is never in two places among the cart, all yards and all the
  players' hands, and one that has left the cart never returns to it.
- **The cart.** It has three pieces or more before the server listens, and no change takes it below
  three. A pick brings the next piece exactly when it would leave fewer. That the kinds are random is
  only tested.
- **Shape.** A piece goes into the yard cube for cube as it was held, and is lifted out just as it
  went in. A lowered piece passes through nothing, and goes as far down as it can. Turning a piece
  never bends or mirrors it, and makes as many turns as you ask. That each is a quarter turn, in the
  right direction, is only tested.
- **Other people's work.** Nothing but your own move takes or changes what you hold, or takes your
  piece from a yard while you're still building there. A lift brings down nobody else's piece, even
  if they're away, and only pieces with no support fall.
- **Hosts and guests.** Nobody changes your yard unless they're you or, at that moment, your guest.
  Only your own `invite`, `uninvite` or `close` changes your guests. The first two add or remove just
  the player that they name, and leave the sculpture and its builders' 30 minutes alone.
- **Closing.** Nothing but your own `close` removes your yard. It leaves you with no yard and no
  guests, uses no sculpture's number, and changes nobody's hands and no preserved performance. What a
  connection that stays there is told, and that the yard's memory is given back, are only tested.
- **Yards are separate.** An `open`, `close`, `invite` or `uninvite` changes no yard but your own, and
  any other move changes none but the one that your connection is in. That `visit`, `open` and `close`
  leave you in the right yard, and that you see and hear just that one, are only tested.
- **News.** Each accepted `open`, `close`, `put`, `lift` and `bow` is posted once to its yard's news,
  under its player's name, and no other move is. That connections then hear it in order, or are told
  that they missed some, is only tested.
- **Numbers.** No two yards' sculptures share a number, and a new sculpture gets one that's higher
  than any before it. An `open` brings the dance that you named, and a sweep the one after that yard's
  last.
- **Builders who leave.** Half an hour after a put, lift or bow is accepted in a yard, everyone who
  hasn't built there since counts as away. That holds even if the clock was set back before that move,
  but a refused move doesn't start the half hour. Nobody else's move makes you a builder again.
- **Fair moves are accepted.** The game refuses a move only for the reasons below. The server also
  refuses one if you aren't signed in, or it comes too fast or can't be saved. Which refusal you're
  told is only tested.
  - `pick`: your hands are full, or you name a piece that isn't in the cart. A plain `pick` gets the
    lowest number there.
  - `turn`, `tip`, `roll` and `toss`: your hands are empty.
  - `put`: you may not build there, you hold nothing, or the piece would stick out, overlap or float.
  - `lift`: you may not build there, your hands are full, there's no such piece, it belongs to someone
    else who is still building, or someone else's piece would fall.
  - `bow`: you may not build there, or the yard is empty. A bow sweeps the yard exactly when nobody
    else with a piece there is still building.
  - `open`: your yard has pieces.
  - `invite` and `uninvite`: you have no yard, there's no such player, or they'd be a 51st guest.
  - `close`: you have no yard, or someone else with a piece there is still building.
- **The best.** Each preserved performance is under its own dance, with the score that its shadows
  earn. Whenever a sculpture in any yard earns a place, it gets it, and a preserved performance only
  gives way to a higher score. While a sculpture keeps its place, no name leaves its entry, and they
  stay in order. Who is added, its date, and the order of a tie are only tested.
- **Names.** A move is made in the name that your connection signed in with. To sign in, it has to
  have created that account or passed its password check. Only that check looks up a password's hash,
  and it answers just yes, no or busy. That it accepts only the right password is only tested.
- **Passwords.** Only a sign-up adds an account, and none succeeds if its password is its name,
  ignoring case.
- **Sign-ups.** Each new account uses up exactly one of its address's sign-ups, and a password that's
  found to be short or common uses up none. Finding that, and holding an address to 60 an hour, are
  only tested.
- **Saving.** A move only succeeds if the store has reported it saved. That it then survives a crash
  or a power failure is only tested.

The proofs of what a move does, and when it's refused, start once the game has been handed the move.
That the server hands over each move just as you typed it is only tested.

The rules about the whole saved game are in src/promises.stet. They're proved of a new game and of
every change to it, and aren't checked again when a game is loaded. The proofs trust the store to
keep its rows, and to discard the edits of a move that's refused. They don't rule out a panic.

That an account is never replaced or removed is checked on every change. The rest is only tested:
reading commands, the text of replies and news, what `yards`, `best` and `replay` show, the animation,
the cart's pace, the limits in NOTES.md, players who act at the same time, opening a game from an
older server, the speed with 10,000 yards, and that each dance has a perfect sculpture. Random games
are also compared with a plain model, through pauses, sweeps, invitations, closes and full halls.
