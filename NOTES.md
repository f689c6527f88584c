# Notes

## Open questions about the spec
- **What are the masons' rates?** The spec names none. Wear is taken to be in proportion to the water
  that passes, and each material has one figure for how much it withstands. Nothing here has been
  checked against a real wall.
- **May plaster make up a wall that's too thin?** It's taken that it may, since plaster is all that
  the spec gives the masons. Lost brick is never relaid, and plaster counts toward the minimum.
  That goes for a hole too: it's ranked as too thin, and filled with plaster alone.
- **Where does exposed brick rank?** The spec only orders thin places and blemishes. It goes between.
- **Should a gully's sources leave out wear that its neighbors had too?** They don't. If rain takes 90
  units off a whole row, and a spout 10 more in one place, that gully is 10 deep and 90% rain, though
  there'd be none without the spout. Counting only the extra wear would say 100% spout.
- **Whose is the damp that a spout feeds?** It's the ground's. On dry ground, a hollow that's wholly
  due to one spout can be 95% rising damp. It could be shared among the water that wet the ground.
- **Is wide wear a gully?** Not once it covers more than half of a row's masonry. A spout that cuts two
  columns of five makes a gully, and one that cuts three makes none. That matters most on a pinnacle
  or a pier. Measuring from the least worn place would find those, but one patch would then make a
  gully of the rest of its row.
- **Is a hollow in the survey damage or design?** It's design, unless its plaster is less than
  `sound_plaster`. So a channel that was surveyed 200 deep in bare brick isn't a gully, and gets just
  the same plaster as the brick beside it, unless it's too thin. To tell the two apart, the survey
  would have to give each place's intended face.

## Rules that must always hold
1. Erosion takes the outermost coat first. It never touches a coat, or the brick, that's still covered.
2. A coat never grows after it's applied. A repair adds a new coat, and leaves the old ones alone.
3. A repair never uses more plaster than is available, and the wall gains just what it says it used.
4. Every place below the minimum thickness is listed, ahead of every surface blemish.
5. No plaster goes on looks while any place is still too thin.
6. A gully is only blamed on water that really wore it.
7. A call that's refused leaves the wall as it was.

## Other rules
- The back of the wall is taken to be flat, so thickness alone says where the face is hollow.
- All of a storm's water follows the surface as it was when that storm began. None soaks in on the
  way down, and all of it reaches the ground.
- Between two equal hollows, water goes left if its row and column add up to an even number.
- An opening catches no rain, carries no damp and is never repaired. Water never turns into one, and
  drips straight through one that's below it. A place that's worn right through isn't an opening.
- A spout's spill is rounded down to whole units of water, and shared among its columns with any
  odd units on the left. So one that spills less than a unit in each storm does no harm.
- Wear too slight to take a whole unit is carried over to later storms. A new coat starts with none.
- Damp only moves during a storm, and never downward. The ground keeps none between storms.
- On each dry day, a place dries at the rate of whatever was outermost when that day began.
- A place's finished face is its surveyed brick plus the greater of its surveyed plaster and
  `sound_plaster`. A coat that goes beyond that face becomes the new one, so `whole_wall` thickens a
  wall year by year.
- A place that's too thin even at its finished face is built up to exactly the minimum.
- Thin places rank by how far they're below the minimum. After that, places of one kind rank by the
  plaster that they need, and then from the bottom right.
- The last place that a job's plaster reaches may be only partly filled. If there's too little for
  `whole_wall`'s even coat, the coat is thinner, and what doesn't divide evenly is left unused.
- A gully is measured against the median loss of its row, which is the lower of the middle two. So
  wear that covers more than half of a row isn't a gully, though it's still in the priorities.
- Gullies of one depth are listed by their first places. Sources with equal shares are listed as
  rain, ground, and then the spouts in order, and a priority names the first of those.
- A source's share is of the thickness that was taken, including parts of a unit, and not of the water
  that passed. Shares are floats, so rounding can put two equal ones in either order.
- A gully's sources share all the wear at its places since each was last filled, including rain and
  damp that wore their neighbors as much. Damp counts as the ground's even where a spout fed it.
- Water that passes over a place that's already worn right through wears nothing, and takes no blame.
- A storm's rain and spouts wear a place together, and share the blame by the water that each brought
  there. The damp acts afterward.
- A gully that was in the survey has no source until some water wears it.
- To keep the arithmetic within 64 bits, a wall has at most 10,000 places a side and 10,000 spouts.
  The other ranges are in survey.stet, materials.stet and weather.stet.
