# Notes

## Open questions about the spec
- **What are the masons' rates?** The spec names none. Wear is taken to be in proportion to the water
  that passes, and each material has one figure for how much it withstands. Nothing here has been
  checked against a real wall.
- **May plaster make up a wall that's too thin?** It's taken that it may, since plaster is all that
  the spec gives the masons. Lost brick is never relaid, and plaster counts toward the minimum.
- **Where does exposed brick rank?** The spec only orders thin places and blemishes. It goes between.

## Rules that must always hold
1. Erosion takes the outermost coat first. It never touches a coat, or the brick, that's still covered.
2. A coat never grows after it's applied. A repair adds a new coat, and leaves the old ones alone.
3. A repair never uses more plaster than is available, and the wall gains just what it says it used.
4. Every place below the minimum thickness is listed, ahead of every surface blemish.
5. No plaster goes on looks while any place is still too thin.
6. A gully is only blamed on water that really wore it.
7. A call that's refused leaves the wall as it was.
