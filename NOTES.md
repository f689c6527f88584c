# Notes

## Rules that must always hold
1. Erosion takes the outermost coat first. It never touches a coat, or the brick, that's still covered.
2. A coat never grows after it's applied. Plastering adds a new coat, and leaves what it covers as it
   was, with all of its wear.
3. No job uses more than its stock, and the wall gains just what's reported, where it's reported.
4. In one round, no job gives a place more than its coat limit. A job with no limit is never held back,
   however much a place needs.
5. Every place below the minimum thickness is listed, ahead of every surface blemish.
6. No job's plaster goes on looks while a thin place could still take some of it. So a place is only
   left too thin if each job gave it its whole limit, or spent its whole stock on reaching the minimum.
   Plaster leaves its job's area only to reach the minimum.
7. What a place misses of an even coat shows as loss, and the place keeps its blame.
8. A gully names only sources that really wore its own places, and names at least one if any has
   since they were last made good.
9. Damp is never blamed on a spout whose water has never reached the ground.
10. Blame decides nothing else: no thickness, coat, damp, path or repair, no gully's places or depth,
    and no priority's rank.
11. A plan's record is what doing its years one by one would give, whatever it's compared with.
12. Splitting a storm's dry days among storms with no rain and no ground damp changes no thickness and
    no damp.
13. A call that's refused leaves the wall as it was.

## Other rules
These are the ones that neither SPEC.md nor README.md gives.

### Water and wear
- The back of the wall is taken to be flat, so thickness alone says where the face is hollow.
- All of a storm's water follows the surface as it was when that storm began. None soaks in on the
  way down, and all of it reaches the ground.
- Between two equal hollows, water goes left if its row and column add up to an even number.
- An opening carries no damp. Water never turns into one, and drips straight through one that's below it.
- A spout's spill is rounded down to whole units of water before it's shared among its columns.
- Wear too slight to take a whole unit is carried over to later storms, down to a thousandth of a unit
  of water.
- Damp never moves downward, and the ground keeps none between storms.
- On each dry day, a place dries at the rate of whatever was outermost when that day began.

### Priorities and rounds
- Lost brick is never relaid. A place that's worn right through isn't an opening: it's too thin and exposed,
  and is filled with plaster alone.
- Thin places rank by their shortfall. After that, places of one kind rank by the plaster that they need,
  and then from the bottom right.
- Each round takes the gullies, the priorities and each place's defect as it begins. So a place that one job
  has partly filled keeps its rank and its kind for the next job, which gives it only the rest. A later round
  finds it no longer exposed, and only a blemish if it still lacks the blemish depth.
- A thin place passes over a job that has run out or has given it its limit, and draws on the next. It keeps
  to that order even if another way of sharing would make more places safe.
- A place that's too thin even at its finished face is built up to exactly the minimum. An even coat in the
  same round raises the new face that this makes.
- The last place that a job's plaster reaches may be only partly filled. If there's too little for an even
  coat, the coat is thinner, and what doesn't divide evenly is left unused.
- Even coats add up where areas overlap. One doesn't wait for a hollow that the limit has left partly filled.
  That place gets none of it, and no later job in that round owes it what it missed.
- A place that's listed twice counts once, a listed opening is ignored, and a list may be empty. A job
  whose area is empty still gives plaster to thin places, but a round with no jobs does nothing.

### Plans
- Of a year's changes to one spout, the last stands. Each has to be valid, even if a later one replaces it.
- In a year's record, a place that's both thin and exposed counts as both.
- The plaster that breaks a tie between plans is added up over all jobs and years, whatever its mix.
- A plan may have no years, if there are no seasons. A comparison of no plans is empty.

### Gullies
- A row's median is over its masonry alone, and is the lower of the middle two. Gullies of one depth are
  listed by their first places.
- A gully's shares are of its extra wear, added up over its places. A source's extra wear at a place
  is what it has worn there since that was last made good, less the row's median of the same figure. A
  place that it never wore counts as zero.
- Extra wear that's negative, or under a thousandth of a unit (to within a billionth of one), counts
  as none, and a source with none isn't named.
- A gully that was in the survey, or that only missed an even coat, has no source until some water
  wears it.

### Blame
- A source's share is of the thickness that it took, including parts of a unit, and not of the water that
  passed. That leaves out the wear that brick or a coat already had when the water uncovered it.
- Two shares within a billionth of each other's size are made equal. Equal shares are listed as rain, rising
  damp, the spouts in order, and then the spouts' damp in order. A priority names the first of the largest.
- A storm's rain and spouts wear a place together, and share the blame by the water that each brought
  there. The damp acts afterward.
- At each column's foot, in each storm, rising damp is what the ground's damp would be without any
  spout's water, with the same rounding and the same cap. The rest is the spouts' damp, shared by the
  water that each brought to that foot.
- Damp keeps those proportions as it climbs, spreads and dries. A place that's made damper takes on
  wholly those of the damp that came in. Any other keeps its own, through storms, seasons, repairs and
  changes of spout. Where incoming damp ties, that from below wins, and then that from the left.
- The thickness that damp takes is blamed in the proportions that the place has at the time. A source
  whose proportion is zero isn't recorded.

### Sizes
- To keep the arithmetic within 64 bits, a wall has at most 10,000 places a side and 10,000 spouts.
  The other ranges are in survey.stet, materials.stet and weather.stet.
