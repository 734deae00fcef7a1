# The Junk Heap Dancer

A TCP server where players stack rubbish into a shared sculpture, in the common yard or in one that
a player hosts. Three lamps light it in turn, and its three shadows are the frames of a dance. Each
wall bears the outline of a pose, and every cube casts on all three walls, so a piece that completes
one shadow may ruin another.

## Running it

Build the server and start it. It saves the game in the folder that `--data` names.

    stet build
    tmp/main --listen 127.0.0.1:7000 --data data

Connect from another terminal with any line-by-line client, such as `nc 127.0.0.1 7000`. Nothing is
encrypted, so don't use a password that you use anywhere else. On a new server, these lines sign you
up and stack a broom on a drainpipe:

    signup ann rusty-kettle
    cart
    pick 3
    put g5
    pick 4
    put c5

The last of them shows the three walls:

```text
     north wall            east wall             corner wall
12  |      ::::::  ::  |  |  ::  ::::::      |  |  ::  ::::::  ::  |
11  |      ::::::  ::  |  |  ::  ::::::      |  |  ::  ::::::  ::  |
10  |        ::    ::  |  |  ::    ::        |  |  ::    ::    ::  |
 9  |  ::::::::::::::  |  |  ::::::::::::::  |  |  ::::::::::::::  |
 8  |      ::::::      |  |      ::::::      |  |      ::::::      |
 7  |      ::::::      |  |      ::::::      |  |      ::::::      |
 6  |      ::::::      |  |      ::::::      |  |      ::::::      |
 5  |    ##########    |  |::::::::##::      |  |    ##########    |
 4  |    ::      ##    |  |        ##        |  |    ##      ::    |
 3  |    ::      ##    |  |        ##        |  |    ##      ::    |
 2  |    ::      ##    |  |        ##        |  |    ##      ::    |
 1  |  ::::      ##::  |  |      ::##::      |  |  ::##      ::::  |
    +------------------+  +------------------+  +------------------+
     a b c d e f g h i     9 8 7 6 5 4 3 2 1     r s t u v w x y z
## dark    XX dark, but outside the outline    :: still to darken
ok you put broom 4 at c5 5: +11, 23 of 123 points
```

Now send `why e 5` to ask what darkens the square in column e at level 5:

```text
From the south lamp, the beam meets:
  ann's broom 4, at e5 5
ok e 5 on the north wall, inside the outline, is dark
```

Then send `dance`, which plays the shadows as twelve frames.

## Playing

`help` lists every command. Anyone may watch, and only building needs `signup` or `login`.

- **Get junk.** The `cart` holds ten pieces, and brings another every three seconds if it has room.
  It never has fewer than three, since a pick that would leave two brings another at once.
  `pick 4` takes piece 4, and plain `pick` takes the lowest-numbered piece that's there at that
  moment, so nobody can snatch it first. You hold one piece at a time, and can `turn`, `tip` or `roll`
  it, or `toss` it away.
- **Stack it.** Spots run from a to i going east, and 1 to 9 going north, on levels 1 to 12. `plan`
  shows the yard from above, and marks where a cube would help. `put e5` lowers your piece until it
  lands, `put e5 3` fits it in at level 3, and `preview` tries either. One cube on the ground, or on
  top of a supported piece, is enough to hold a piece up.
- **Read the shadows.** The lamps are in the south, the west and the north-east. `look` shows the
  walls, and `dance` animates them. `why` names what casts a square. A dark square gains a point
  inside its outline, and loses one outside it.
- **Undo.** `lift` takes a piece back into your hands. It's refused if someone else's piece would be
  left unsupported. Your own unsupported pieces fall, and are scrapped.
- **Finish.** You count as building for 30 minutes after you put or lift a piece, or until you `bow`.
  After that, others may lift your pieces. A bow sweeps the yard for the next of three dances, if
  nobody with a piece in it is still building. The 30 minutes go by the server's clock, so when
  that jumps forward, even to correct it, builders may count as away early.
- **Be remembered.** Each sculpture's best moment is recorded as it's built. `best` lists the top ten
  for each dance, and `replay` plays one. All yards compete for the same places. An entry names
  everyone who had a piece in the sculpture at any time that its listed score rose.
- **Host a yard.** `open disco`, `open ballet` or `open sand` opens your one yard with that dance, and
  takes you there. If it's open already and empty, that begins a new sculpture. Only you and your
  guests may put, lift or bow there. `invite bo` and `uninvite bo` change your guests, wherever you
  are, and there's room for 50.
- **Close it.** `close` closes your yard, wherever you are. Its pieces are scrapped and its guests are
  forgotten, but its places among the best are kept. It's refused while someone else with a piece
  there is still building, so have them `bow`, or `uninvite` them and wait out their 30 minutes. If
  you were in it, you go to the common yard. Anyone else stays, and is told that you have no yard
  until they go elsewhere or you `open` a new one.
- **Go visiting.** Each connection starts in the common yard, where every player may build. Anyone
  may `visit ann`, and plain `visit` goes back. `yards` lists the common yard, and the twenty hosted
  ones with the latest open, put, lift or bow. What you see and build is in the yard that you're in.
  There's one cart, and you carry your piece with you.

A reply's last line begins with `ok` or `no`. Lines that begin with `*` come between replies, and
mostly tell you what other players did in the yard that you're in.

### When a move is refused

A move is refused if you aren't signed in, or if it comes too fast or can't be saved. Otherwise these
are the only reasons:

| This move | is refused when |
|-|-|
| `pick` | your hands are full, or you name a piece that isn't in the cart. |
| `turn`, `tip`, `roll`, `toss` | your hands are empty. |
| `put` | you may not build there, you hold nothing, or the piece would stick out, overlap or float. |
| `lift` | you may not build there, your hands are full, there's no such piece, it belongs to someone else who is still building, or someone else's piece would fall. |
| `bow` | you may not build there, or the yard is empty. |
| `open` | your yard has pieces. |
| `invite`, `uninvite` | you have no yard, there's no such player, or they'd be a 51st guest. |
| `close` | you have no yard, or someone else with a piece there is still building. |

NOTES.md has the finer rules, such as how fast you may move.

## Known limits

- Someone at the same address can keep a player from logging in by sending wrong passwords.
- An older account whose password is its name is open to anyone. No command changes a password, or
  resets a lost one.
- Once a dance's list in `best` has ten perfect sculptures, it takes no more, even if they're copies.
- After the server's clock is set back, `uninvite` and waiting may not be enough for `close`. It takes
  a put, lift or bow in that yard, and then 30 minutes.
- A builder who keeps moving holds a sculpture open, even in the common yard. There's no vote or
  deadline.

## Taking a copy, and putting it back

**Confirmed moves are only safe while nothing else writes in the data folder.** If you copy files into
it while the server is running, the server won't notice. It goes on confirming moves, but they may be
lost, and it may not start again.

To take a copy, stop the server with SIGTERM, as `kill` does, and wait until it has exited. Copy the
whole folder to a name that isn't in use, and then start the server again. The copy holds password
hashes, and `-a` keeps it private.

    cp -a data data-copy

To put it back, stop the server and wait in the same way. Replace the whole folder, so that no newer
file is left among the old ones, and only then start the server. Every move and sign-up since the copy
is undone.

    mv data data-replaced
    cp -a data-copy data

A game that an older server saved still opens, and one from before there were hosted yards has its
yard as the common one. The older server may not read it after that, so take a copy first if you may
go back.

## What's proved

`stet prove` proves these for every game that can be played:

- **Sculptures stand.** No two pieces overlap, and each has support leading down to the ground, in
  every yard and every preserved performance.
- **Shadows are true.** A square counts as dark exactly when a piece blocks its lamp, and `why` finds
  just those pieces, nearest the lamp first. The score follows from those squares, and only an exact
  match is perfect.
- **Pieces stay whole.** A piece is never in two places, never returns to the cart, and is never bent
  or mirrored. A lowered one passes through nothing, and goes as far down as it can. A lifted one
  comes out just as it went in. The cart always has at least three.
- **Fair moves are accepted.** Once the game is handed a move, it refuses it exactly when the table
  above says. A bow sweeps the yard exactly when nobody else with a piece there is still building.
- **Your work is safe.** Nothing but your own move changes what you hold, or takes your piece while
  you're still building there. A lift brings down only the lifter's own unsupported pieces.
- **Builders who leave count as away.** Half an hour after a put, lift or bow is accepted in a yard,
  everyone who hasn't built there since is away, even if the clock was set back before that move.
- **Your yard is yours.** Only you and your guests can change it, and only you can close it or change
  its guests. A move changes no yard but the one that it's for.
- **The best are kept.** A sculpture that earns a place gets it, with its true score, and only gives
  way to a higher one. No name leaves its entry meanwhile. No two sculptures share a number.
- **Your name is yours.** A connection can only move in a name if it created that account or passed
  its password check. No new account has its name as its password. Each uses up one of its address's
  sign-ups, and a password that's found to be short or common uses up none.
- **Moves are saved and posted.** A move only succeeds once the store has reported it saved. Each
  accepted open, close, put, lift and bow is posted once to its yard's news.

The proofs trust the store to keep its rows and to discard a refused move's edits, and they don't rule
out a panic. Those about the whole saved game cover a new game and every change to it, and aren't
checked again when a game is loaded. That an account is never replaced or removed is checked on every
change.

## What's only tested

`stet test --scripts` tests the rest, and also compares random games with a plain model of the rules.

- **Commands and replies.** Tests cover reading a line and handing the game that move, which refusal
  you're told, the words and pictures of every reply, and the animation.
- **The game's details.** They cover the outlines, that each dance has a perfect sculpture, the size
  and direction of a turn, the cart's pace and its random kinds, and in `best`, an entry's date, who is
  added to it and the order of a tie.
- **Connections.** They cover which yard a connection is in, that it sees and hears just that one, that
  its news comes in order or it's told that it missed some, and players who act at the same time.
- **Passwords and limits.** They cover accepting only the right password, finding a short or common
  one, the 60 sign-ups an hour and the other limits in NOTES.md.
- **Running a server.** They cover surviving a crash or a power failure, putting a copy back, opening
  an older game, giving back a closed yard's memory, and the speed with 10,000 yards.
