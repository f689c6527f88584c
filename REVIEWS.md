# Reviews

## 2027-01-09, after coat limits (fa59227)
I found one bug. I called the library through its C++ class. A job is (mix, stock, scope, limit),
over the whole facade unless an area is named.

### Bug: a new coat undoes the part-unit wear of what it covers, so the wrong plan can win
**Input.** A wall of one place, `masonry(100, 0, 0)`, with no spouts. Resistance is 100 for the brick and
10 for mix 0, with no damp fade or drying. The rates are `{0, 1000, 0}` and the standards `{90, 20, 5, 5}`.
Compare two plans over 20 seasons, each of one storm with a facade rain of 100 and all else 0. Every
year, plan 0 does (0, 1, exposed brick, 0) and plan 1 does (0, 6, exposed brick, 0).

**The right answer.** Plan 1 is best. Each year's coat stops 10 or 60 of the water, so in all the brick
takes 1,800 under plan 0 and 800 under plan 1. README.md says that a material loses a unit for each
`resistance` units of water, and NOTES.md that slighter wear is carried over to later storms. So plan 0
loses 18 of brick and is too thin from year 13, while plan 1 loses 8 and is never too thin. NOTES.md
says that a new coat starts with no wear, but not that what's under it is restored.

**What it did.** It ranks plan 0 best, and records no brick lost and no thin place for either plan. The
same wall in tenths of a unit (thicknesses and stocks times 10, resistances divided by 10) ranks plan 1
best, with 80 lost against 180.

An old coat that's covered and later uncovered is restored in the same way. The error is under one unit
for each coat at each place. By my own model, that's at most 1% of the brick lost in the demo's three
patching plans, whose unit is 0.1 mm. It's all of the loss wherever less than a unit goes between one
repair and the next, as it easily could in millimetres.

### For the owner to decide
These follow README.md or NOTES.md, but could mislead a surveyor. Unless it says otherwise, a wall is one
row, with the materials, rates and standards of the cases in the ticket on coat limits.

1. **One place that a limit leaves too thin stops all other work, even on exposed brick.** This is the
   open question in NOTES.md. Take (brick, plaster) of (100, 20), (100, 0), (69, 0), (100, 0) and
   (100, 20). The job (0, 1000, exposed brick, 10) uses 10 and leaves two places bare, and a limit of 11
   uses 33 and covers both. On the demo's house, "Patch with mud" ends with 87 thin places with no limit,
   536 at 20 mm, 557 at 30 mm and 430 at 50 mm. No upkeep ends with 542. The order of the jobs can decide
   it too: on bare brick of 65, 70 and 100, (0, 15, blemishes, 0) and then (1, 1000, blemishes, 5) leave
   one place thin and another bare, and the other order leaves neither.
2. **A limited `whole_wall` can build a channel that no report shows.** Take five places of (100, 20), and
   a spout that wears 10 off the middle one each season. Follow each season with (0, 1000, whole wall
   with a coat of 5, 10). After ten years the thicknesses are 170, 170, 120, 170 and 170. Yet there's no
   gully, no priority and no loss, and a job with no limit finds nothing to fill.
3. **Splitting a job into areas gets round its limit.** Take five places of (100, 20), but with (30, 0) in
   the middle. One job with a limit of 10 lays 10 there. Five such jobs, one for each place, lay 50 there
   in one round, which is what slumps. On the demo's house at 20 mm, the same 40 litres a year split
   among seven strips ends with 211 thin places in place of 536.
4. **Wear that was filled long ago keeps its blame, if a limit kept the place from being made good.** On
   five places of (100, 20), spout 0 wears 15 off the middle one in each of ten seasons, and a limit of 14
   refills it after each. Then spout 0 is blocked, and spout 1 wears 10 there. It cut 10 of the gully's
   16, but gets 6% of the blame, and the blocked spout gets 94%.
5. **A limited job for exposed brick never finishes a place.** On the ticket's wall, (0, 100, exposed
   brick, 2) lays 2 on the bare place, and nothing in later rounds until it's bare again.
6. **Some channels aren't gullies.** A spout that strips three places of five gives no gully, though one
   that strips two does. Nor does one that cuts 48 into a pinnacle that's alone in its row. These places
   are still in the priorities, but a hollow of 35 in the surveyed brick, under sound plaster, is in
   neither list while it's above the minimum.

### What else I tried, and found right
- A model of my own, from README.md and NOTES.md, on 6,000 walls of up to 30 by 20. Each had five years of
  storms, changes of spout, and rounds of up to seven jobs, most with limits. The reports, coats, damp,
  paths, priorities, gullies, shares and plans' records all agreed, and tied plans kept their order. Like
  the library, this model dropped the wear under a new coat.
- Limits, stocks and indexes at and beyond their ends, including one bad job deep in 200 plans. Each bad
  one threw `std::invalid_argument`, and the wall could still be used.
- Empty lists, a wall that's all openings, a wall with no mixes, and 10,001 spouts.
- Refused calls on four threads at once. A million copies, refusals and plans, with no growth in memory.
- A million places, with rounds of 1 to 1,000,000 jobs and limits of 0 to 100: about 3 s at worst. The
  demo's house for 400 years: 5 s.
- The README's example prints what it says, and the demo gives the figures that it quotes.

## 2027-01-09, second review (6886020)
I found no new bug. The code hasn't changed, so the bug above is still open. That review looked hardest at
rounds and limits, so I looked at the weather, the survey, the order of plans and the caller's program.

### For the owner to decide
None of these breaks README.md or NOTES.md, but each could mislead. A storm is (facade rain, roof rain,
ground damp, dry days), and a place is (brick, plaster, mix). Unless it says otherwise, the materials, rates
and standards are those of the ticket on coat limits, and a spout spills all of its water.

1. **Doing nothing can be the best plan, though it ends in a hole.** Take one place of (80, 20, 1) under a
   spout of area 300, for four seasons of (0, 10, 0, 0). Doing (1, 100, blemishes, 0) each year loses 37 of
   brick, and no upkeep loses all 80. Both are thin and exposed every year, so no upkeep wins on plaster.
   The order counts places, and never how thin they are.
2. **Dry weather wets the wall again, if it's entered day by day.** Damp moves in every storm, even
   (0, 0, 0, 0). Take a wall 1 wide, with (100, 20, 0) above (100, 20, 1). Every damp fade is 100, the damp
   wear is 10, and daily drying is 100, but 10 for mix 1. After (0, 0, 1000, 90), the top place has lost 3.
   After (0, 0, 1000, 1) and 89 of (0, 0, 0, 1), which is the same weather, it has lost 21 and its brick is
   exposed. It takes materials that dry at different rates. On the demo's house, entering up to 40 days of
   each dry spell singly moved the counts by under 4%.
3. **A blank row of sky can change which plan wins.** It changes the way that water goes between equal
   hollows. I put one row of openings above the demo's house, and moved the spouts down to match. "Patch
   with mud" and "Replaster with mud" then changed places in 7 of 20 runs of eight years. With the demo's
   seasons 3 to 10, they have 555 and 561 thin places, or with the row, 586 and 566. Nothing says that so
   small a lead means nothing, and here it outranks three times the brick lost.
4. **Only the map's last row touches the ground.** If sloping ground or a margin is drawn as openings, the
   masonry that stands on it draws no damp from below. One such row under the demo's house is accepted, and
   stops all damp. The best plan's exposed places then fall from 531 to 214.
5. **A surveyed channel in thick plaster is taken for design too.** README.md says that only of brick. In
   a row of five places of (100, 60, 0), but with (100, 20, 0) in the middle, there's no gully and no
   priority, and `whole_wall` doesn't fill the channel. So no gully in a new survey is deeper than
   `sound_plaster`. Surveying the demo's neglected house afresh turns its deepest from 239 mm into 25 mm.
6. **A gully's largest share can still name the wrong job.**
   - A wall 5 by 2 of (100, 60, 0) has a spout of area 2 on the middle of its lower row. Run (0, 10, 0, 0)
     and then ten of (10, 0, 0, 0). The gully is 22 deep and 91% rain, yet without the spout there's none.
     This is README.md's limit on rain that a spout's channel gathers.
   - A row of nine such places has three spouts of area 120, each over three columns, and one of area 10 on
     the middle place. After (0, 10, 0, 0), the small spout has cut all 10 of the gully, but gets 20% of the
     blame. With one spout of area 360 in place of the three, the wear is the same and it gets 100%.
7. **An even drip can cut a gully at its left end.** The odd units always go left. A row of ten places of
   (100, 20, 0) has one spout over them all, of area 300, that spills 1 per mille. A hundred storms of
   (0, 10, 0, 0) cut a gully 10 deep in the first three. One of (0, 1000, 0, 0) takes 3 off every place.
8. **Memory isn't given back after `std::bad_alloc`.** On a million places, a comparison that ran out kept
   the wall, but leaked 153 MB, so trying again has less room. A wall that's lost is never freed either.
   README.md's 330 MB also leaves out coats: 20 years of `whole_wall` took 1.1 GB.

### What else I tried, and found right
- 200,000 small walls for four years each, half with numbers from their whole ranges. Nothing threw, and
  each gully's shares were in order and added up to 1. A stock of just what the priorities asked for
  cleared them. Reversing the spouts and the mixes, adding two rows of sky and two columns at each side,
  and running each storm as its own season changed no surface, share or rank.
- The C++ tests against `stet release`'s library, since test/hosts.sh uses `stet build`'s. Under the address
  and undefined-behaviour sanitizers, the only report was the leak of the wall that a test loses.
- Calls from a shared library, before `main`, on a 128 KB stack, on a fiber, and with floating-point traps
  and upward rounding. A wall handed between threads, assigned to itself, and moved about in a vector. The
  demo built with `-Ofast`. All gave the same answers.
- Memory running out at each of 2,043 allocations in turn. Each threw `std::bad_alloc`, a call that only
  reads kept its wall, and no half-changed wall could be read.
- A million places, with rows of 10,000 ties, a spout on every column, 58,000 gullies with a job for each,
  and a list of one place five million times. No query or round took over 0.6 s, and a storm took about
  0.4 s at worst. 200,000 tied plans on one place took 1 s.
