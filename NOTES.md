# Notes

## Open questions about the spec
- **Who may remove a piece?** The spec only says when a removal is refused. Here it's the piece's
  builder, or anyone once that builder is away, so that an abandoned piece can't block the yard.
- **What if a removal leaves only your own pieces unsupported?** It's allowed, and they fall and are
  scrapped, since every piece must have support.
- **When does a sculpture end?** The spec doesn't say. Here the yard is swept for the next dance when
  someone bows and each of its builders has bowed or is away.
- **What makes a performance the best?** Here it's how closely the shadows match the outlines.

## Rules that must always hold
1. A wall square is dark exactly when some piece blocks its lamp, and asking what casts it names
   exactly those pieces.
2. No two pieces ever overlap.
3. Every piece has support leading down to the ground.
4. Nobody's removal brings down my piece, and a removal that harms nobody else isn't refused for that.
5. While I'm still building, nobody can lift my piece or sweep it away.
6. A preserved performance only ever gives way to a better one.
7. A move that the server has confirmed is never lost, and no piece of junk goes to two players.
