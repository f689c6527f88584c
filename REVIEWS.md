# Reviews

## 2027-01-09, after coat limits (fa59227)
I found one bug. I called the library through its C++ class. A job is (mix, stock, scope, limit),
over the whole facade unless an area is named.

### Bug: a new coat undoes the part-unit wear of what it covers, so the wrong plan can win
**Input.** A wall of one place, `masonry(100, 0, 0)`, with no spouts. Resistance is 100 for the brick and
10 for mix 0, with no damp fade or drying. The rates are `{0, 1000, 0}` and the standards `{90, 20, 5, 5}`.
Compare two plans over 20 seasons, each of one storm with a facade rain of 100 and all else 0. Every
year, plan 0 does (0, 1, exposed brick, 0) and plan 1 does (0, 6, exposed brick, 0).

**The right answer.** Plan 1 is best. Each year's coat stops 10 or 60 of the water, so in all the brick
takes 1,800 under plan 0 and 800 under plan 1. README.md says that a material loses a unit for each
`resistance` units of water, and NOTES.md that slighter wear is carried over to later storms. So plan 0
loses 18 of brick and is too thin from year 13, while plan 1 loses 8 and is never too thin. NOTES.md
says that a new coat starts with no wear, but not that what's under it is restored.

**What it did.** It ranks plan 0 best, and records no brick lost and no thin place for either plan. The
same wall in tenths of a unit (thicknesses and stocks times 10, resistances divided by 10) ranks plan 1
best, with 80 lost against 180.

An old coat that's covered and later uncovered is restored in the same way. The error is under one unit
for each coat at each place. By my own model, that's at most 1% of the brick lost in the demo's three
patching plans, whose unit is 0.1 mm. It's all of the loss wherever less than a unit goes between one
repair and the next, as it easily could in millimetres.

### For the owner to decide
These follow README.md or NOTES.md, but could mislead a surveyor. Unless it says otherwise, a wall is one
row, with the materials, rates and standards of the cases in the ticket on coat limits.

1. **One place that a limit leaves too thin stops all other work, even on exposed brick.** This is the
   open question in NOTES.md. Take (brick, plaster) of (100, 20), (100, 0), (69, 0), (100, 0) and
   (100, 20). The job (0, 1000, exposed brick, 10) uses 10 and leaves two places bare, and a limit of 11
   uses 33 and covers both. On the demo's house, "Patch with mud" ends with 87 thin places with no limit,
   536 at 20 mm, 557 at 30 mm and 430 at 50 mm. No upkeep ends with 542. The order of the jobs can decide
   it too: on bare brick of 65, 70 and 100, (0, 15, blemishes, 0) and then (1, 1000, blemishes, 5) leave
   one place thin and another bare, and the other order leaves neither.
2. **A limited `whole_wall` can build a channel that no report shows.** Take five places of (100, 20), and
   a spout that wears 10 off the middle one each season. Follow each season with (0, 1000, whole wall
   with a coat of 5, 10). After ten years the thicknesses are 170, 170, 120, 170 and 170. Yet there's no
   gully, no priority and no loss, and a job with no limit finds nothing to fill.
3. **Splitting a job into areas gets round its limit.** Take five places of (100, 20), but with (30, 0) in
   the middle. One job with a limit of 10 lays 10 there. Five such jobs, one for each place, lay 50 there
   in one round, which is what slumps. On the demo's house at 20 mm, the same 40 litres a year split
   among seven strips ends with 211 thin places in place of 536.
4. **Wear that was filled long ago keeps its blame, if a limit kept the place from being made good.** On
   five places of (100, 20), spout 0 wears 15 off the middle one in each of ten seasons, and a limit of 14
   refills it after each. Then spout 0 is blocked, and spout 1 wears 10 there. It cut 10 of the gully's
   16, but gets 6% of the blame, and the blocked spout gets 94%.
5. **A limited job for exposed brick never finishes a place.** On the ticket's wall, (0, 100, exposed
   brick, 2) lays 2 on the bare place, and nothing in later rounds until it's bare again.
6. **Some channels aren't gullies.** A spout that strips three places of five gives no gully, though one
   that strips two does. Nor does one that cuts 48 into a pinnacle that's alone in its row. These places
   are still in the priorities, but a hollow of 35 in the surveyed brick, under sound plaster, is in
   neither list while it's above the minimum.

### What else I tried, and found right
- A model of my own, from README.md and NOTES.md, on 6,000 walls of up to 30 by 20. Each had five years of
  storms, changes of spout, and rounds of up to seven jobs, most with limits. The reports, coats, damp,
  paths, priorities, gullies, shares and plans' records all agreed, and tied plans kept their order. Like
  the library, this model dropped the wear under a new coat.
- Limits, stocks and indexes at and beyond their ends, including one bad job deep in 200 plans. Each bad
  one threw `std::invalid_argument`, and the wall could still be used.
- Empty lists, a wall that's all openings, a wall with no mixes, and 10,001 spouts.
- Refused calls on four threads at once. A million copies, refusals and plans, with no growth in memory.
- A million places, with rounds of 1 to 1,000,000 jobs and limits of 0 to 100: about 3 s at worst. The
  demo's house for 400 years: 5 s.
- The README's example prints what it says, and the demo gives the figures that it quotes.
