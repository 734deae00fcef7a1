# The Junk Heap Dancer

A TCP server where players stack rubbish into one shared sculpture. Three lamps light it in turn,
and its three shadows are the frames of a dance. Each wall bears the outline of a pose, and every
cube casts on all three walls, so a piece that completes one shadow may ruin another.

```text
     north wall            east wall             corner wall
12  |      ::::::  ::  |  |  ::  ::::::      |  |  ::  ::::::  ::  |
11  |      ::::::  ::  |  |  ::  ::::::      |  |  ::  ::::::  ::  |
10  |        ::    ::  |  |  ::    ::        |  |  ::    ::    ::  |
 9  |  ::::::::::::::  |  |  ::::::::::::::  |  |  ::::::::::::::  |
 8  |      ::::::      |  |      ::::::      |  |      ::::::      |
 7  |      ::::::      |  |      ::::::      |  |      ::::::      |
 6  |      ::::::      |  |      ::::::      |  |      ::::::      |
 5  |    ##########    |  |::::::::##::      |  |    ##########    |
 4  |    ::      ##    |  |        ##        |  |    ##      ::    |
 3  |    ::      ##    |  |        ##        |  |    ##      ::    |
 2  |    ::      ##    |  |        ##        |  |    ##      ::    |
 1  |  ::::      ##::  |  |      ::##::      |  |  ::##      ::::  |
    +------------------+  +------------------+  +------------------+
     a b c d e f g h i     9 8 7 6 5 4 3 2 1     r s t u v w x y z
## dark    XX dark, but outside the outline    :: still to darken
ok you put broom 4 at c5 5: +11, 23 of 123 points
```

## Running it

    stet build
    tmp/main --listen 127.0.0.1:7000 --data data

Connect with any line-by-line client, such as `nc 127.0.0.1 7000`. On a new server, these lines build
the sculpture above, ask about it and watch it dance. Nothing is encrypted, so don't use a password
that you use anywhere else.

    signup ann rusty-kettle
    cart
    pick 3
    put g5
    pick 4
    put c5
    why e 5
    dance

## Playing

`help` lists every command. Anyone may watch, and only building needs `signup` or `login`.

- **Get junk.** The `cart` holds ten pieces, and brings another every three seconds if it has room.
  `pick` one, and then `turn`, `tip` or `roll` it, or `toss` it away.
- **Stack it.** Spots run from a to i going east, and 1 to 9 going north, on levels 1 to 12. `plan`
  shows the yard from above, and marks where a cube would help. `put e5` lowers your piece until it
  lands, `put e5 3` fits it in at level 3, and `preview` tries either. One cube on the ground, or on
  top of a supported piece, is enough to hold a piece up.
- **Read the shadows.** The lamps are in the south, the west and the north-east. `look` shows the
  walls, and `dance` animates them. `why e 5` names what casts the square in column e at level 5. A
  dark square gains a point inside its outline, and loses one outside it.
- **Undo.** `lift` takes a piece back into your hands. It's refused if someone else's piece would be
  left unsupported. Your own unsupported pieces fall, and are scrapped.
- **Finish.** You count as building for 30 minutes after you put or lift a piece, or until you `bow`.
  After that, others may lift your pieces. A bow sweeps the yard for the next of three dances, if
  nobody with a piece in it is still building.
- **Be remembered.** Each sculpture's best moment is recorded as it's built. `best` lists the top ten
  for each dance, and `replay` plays one.

A reply's last line begins with `ok` or `no`. Lines that begin with `*` come between replies, and
mostly tell you what other players did.

## What's proved

- No two pieces overlap, and each has support leading down to the ground. This also holds for the
  sculptures that are preserved. The yard accepts any piece that has room and support.
- A removal brings down nobody else's piece, and only pieces with no support fall. The yard refuses
  one only if there's no way for everyone else's pieces to stand.
- The squares that count as dark are exactly those where a piece blocks the lamp's beam, and the
  pieces found for `why` are exactly those that block it. Drawing them, and their order, is only tested.
- No other player's put, lift or bow takes away a piece of someone who is still building. That each
  move is made in the name of the player who sent it is only tested.
- A preserved performance only gives way to a higher score, and one that earns a place gets it.
  Working out the score, and offering it after each move, is only tested.
- The cart never gives out the same piece twice.

That an account is never replaced or removed is checked on every change. The rest is only tested:
rotation, where a lowered piece lands, signing in, the animation, players who act at the same time,
that each dance has a perfect sculpture, and that confirmed moves survive a crash or a power failure.
