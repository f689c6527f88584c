// Compares the library with a slow, plain wall, which keeps each unit of thickness by itself, sends
// each source's water down alone, dries a day at a time and plasters a unit at a time.

import ./areas { Area }
import ./earthwall { Wall }
import ./jobs { AimedJob, Job }
import ./layers { Coat }
import ./materials { Material, Materials }
import ./patches { Patch }
import ./plans { Outcome, Plan, Season, YearRecord }
import ./reports { JobReport }
import ./samples { calm, dry_site, fraction_of, masonry, spout_at }
import ./sources { Share, Source }
import ./survey { Spout, Standards, Survey, Surveyed }
import ./trials { Kind, Trial, draw_trial, take_step }
import ./weather { Rates, Storm }

// One unit of plaster. The jobs are counted from 1, and the survey's plaster has 0.
data Daub { mix: Int, season: Int, job: Int }

data Cell {
  is_opening: Bool,
  // Each unit from the inside out, with none for brick.
  units: List<Daub?>,
  finished: Int,
  strain: Int = 0,
  // In thousandths of a unit of water.
  damp_strain: Int = 0,
  // Both strains of each unit that has been plastered over, by how thick the cell then was.
  covered: Map<Int, (Int, Int)> = Map(),
  damp: Int = 0,
  // How many parts of the damp each source has.
  damp_parts: Map<Source, Int> = Map(),
  worn_by: Map<Source, F64> = Map(),
  // The water that's running over it in this storm.
  wet_by: Map<Source, Int> = Map(),
}

data Model {
  width: Int,
  height: Int,
  cells: List<Cell>,
  spouts: List<Spout>,
  materials: Materials,
  rates: Rates,
  standards: Standards,
  seasons: Int = 0,
  jobs: Int = 0,
}

fn cell_of(surveyed: Surveyed, sound_plaster: Int) -> Cell {
  :masonry(section) = surveyed else return Cell { is_opening: true, units: [], finished: 0 }
  daub = Daub { mix: section.mix, season: 0, job: 0 }
  units = List<Daub?>.filled(section.brick, none) + List<Daub?>.filled(section.plaster, daub)
  finished = max(units.size, section.brick + sound_plaster)
  Cell { is_opening: false, units, finished }
}

fn Cell.outer_mix(self) -> Int? { (try @units.last())?.mix }
fn Cell.loss(self) -> Int { @finished - @units.size }

fn Cell.coats(self) -> List<Coat> {
  daubs = @units.filter_map(unit => unit)
  daubs
    .chunks_by(daub => daub.job)
    .map(coat => Coat { mix: coat[0].mix, thickness: coat.size, season: coat[0].season })
}

fn Cell.material(self, materials: Materials) -> Material {
  if @outer_mix() is some(mix) { materials.mixes[mix] } else { materials.brick }
}

// Each unit of the water is made up of these parts.
fn Cell.wear(edit self, water: Int, parts: Map<Source, Int>, materials: Materials) {
  var water_by_resistance = Map<Int, Int>()
  for _ in 0..water {
    if @units.is_empty() { break }
    water_by_resistance.increment(@material(materials).resistance)
    @strain += 1
    while not @units.is_empty() and @strain == @material(materials).resistance {
      _ = @units.pop()
      (strain, damp_strain) = @covered.swap_remove(@units.size) else (0, 0)
      @strain = strain + (@damp_strain + damp_strain) / 1000
      @damp_strain = (@damp_strain + damp_strain) % 1000
    }
  }

  // A float for each unit of water would add up to more error than the comparison allows.
  total = parts.values().sum()
  for resistance, spent in water_by_resistance {
    for source, part in parts {
      @worn_by.get_or_insert(source, 0.0) += F64(spent * part) / F64(total * resistance)
    }
  }
}

// Returns the places that water crosses from `start` down.
fn Model.path(self, start: Int) -> List<Int> {
  var path = List<Int>(), column = start % @width
  for row in start / @width..@height {
    path.push(row * @width + column)
    if row == @height - 1 { break }

    next = @cells[(row + 1) * @width..(row + 2) * @width]
    if @cells[row * @width + column].is_opening or next[column].is_opening { continue }
    sides = if (row + column) % 2 == 0 {
      [column - 1, column + 1]
    } else {
      [column + 1, column - 1]
    }

    hollows = sides.filter(
      side => 0 <= side < @width
        and not next[side].is_opening
        and next[column].units.size - next[side].units.size > @rates.turning_depth
    )
    column = hollows.sorted_by(side => next[side].units.size).first() else column
  }

  path
}

// Pours water along a path, and returns the column where it ends.
fn Model.pour(edit self, path: [Int], source: Source, water: Int) -> Int {
  for at in path { @cells[at].wet_by.get_or_insert(source, 0) += water }
  path[path.size - 1] % @width
}

fn Model.storm(edit self, storm: Storm) {
  paths = List.filled_by(@cells.size, at => @path(at))
  var pools = List.filled(@width, Map<Source, Int>())
  for at, path in paths {
    if @cells[at].is_opening { continue }
    end = @pour(path, :rain, storm.facade_rain)
    pools[end].get_or_insert(:rain, 0) += storm.facade_rain
  }

  for index, spout in copy @spouts {
    for drop in 0..storm.roof_rain * spout.roof_area * spout.spill_per_mille / 1000 {
      end = @pour(paths[spout.row * @width + spout.column + drop % spout.width], :spout(index), 1)
      pools[end].increment(:spout(index))
    }
  }

  for edit cell in @cells {
    waters = replace(edit cell.wet_by, Map())
    cell.wear(waters.values().sum(), waters, @materials)
  }

  ground = pools.map(pool => @soil(storm, pool))
  before = @cells.map(cell => cell.damp)
  while storm.facade_rain + storm.roof_rain + storm.ground_damp > 0
    and @seep(ground.map(soil => soil.damp)) {}

  traced = List.filled_by(@cells.size, at => @trace_damp(at, [-1, 1], before, ground))
  for at, parts in traced {
    @cells[at].damp_parts = parts else panic("damp comes from somewhere")
  }

  for edit cell in @cells {
    for _ in 0..storm.dry_days {
      drying = cell.material(@materials).daily_drying
      cell.damp_strain += cell.damp * @rates.damp_wear
      water = cell.damp_strain / 1000
      cell.damp_strain %= 1000
      cell.wear(water, cell.damp_parts, @materials)
      cell.damp = max(cell.damp - drying, 0)
    }
  }
}

data Soil { damp: Int, parts: Map<Source, Int> }

fn Model.soil(self, storm: Storm, pool: Map<Source, Int>) -> Soil {
  (all, rain) = (pool.values().sum(), pool.get(:rain) else 0)
  damp = min(1000, storm.ground_damp + all * 1000 / @rates.saturating_water)
  rising = min(1000, storm.ground_damp + rain * 1000 / @rates.saturating_water)
  var parts = Map.of_pairs([(Source.ground, rising * max(all - rain, 1))])
  for source, water in pool {
    if source is :spout(index) { parts[:spout_damp(index)] = (damp - rising) * water }
  }

  Soil { damp, parts }
}

// Follows a place's damp back to the ground, or to a place that this storm made no damper. It never
// turns back along a row, and returns none if the damp didn't come from below or from these sides.
fn Model.trace_damp(
  self,
  at: Int,
  sides: [Int],
  before: [Int],
  ground: [Soil],
) -> Map<Source, Int>? {
  cell = @cells[at]
  if cell.damp == before[at] { return cell.damp_parts }

  needed = cell.damp + cell.material(@materials).damp_fade
  if at / @width == @height - 1 {
    if ground[at % @width].damp == needed { return ground[at % @width].parts }
  } else if @cells[at + @width].damp == needed {
    return @trace_damp(at + @width, [-1, 1], before, ground)
  }

  for side in sides {
    if not 0 <= at % @width + side < @width or @cells[at + side].damp != needed { continue }
    if @trace_damp(at + side, [side], before, ground) is some(parts) { return parts }
  }

  none
}

// Lets damp take one step, and returns whether any moved.
fn Model.seep(edit self, ground: [Int]) -> Bool {
  var has_moved = false
  for at in 0..@cells.size {
    column = at % @width
    below = if at / @width == @height - 1 { ground[column] } else { @cells[at + @width].damp }
    left = if column > 0 { @cells[at - 1].damp } else { 0 }
    right = if column < @width - 1 { @cells[at + 1].damp } else { 0 }
    reaching = max(below, max(left, right)) - @cells[at].material(@materials).damp_fade
    if not @cells[at].is_opening and reaching > @cells[at].damp {
      (@cells[at].damp, has_moved) = (reaching, true)
    }
  }

  has_moved
}

fn Model.ranking(self, blemish_depth: Int) -> List<List<Int>> {
  minimum = @standards.minimum_thickness
  lowest_first = List.filled_by(@cells.size, at => at).reversed()
  by_need = lowest_first
    .filter(at => not @cells[at].is_opening)
    .sorted_by(at => @cells[at].units.size - max(@cells[at].finished, minimum))

  thin =
    by_need.filter(at => @cells[at].units.size < minimum).sorted_by(at => @cells[at].units.size)
  bare = by_need.filter(at => not thin.has(at) and @cells[at].outer_mix() is none)
  marked = by_need.filter(
    at => not thin.has(at) and not bare.has(at) and @cells[at].loss() >= blemish_depth
  )
  [thin, bare, marked]
}

fn Model.places_in(self, area: Area) -> List<Int> {
  gullies = if area is :gullies { @gullies() } else { [] }
  List
    .filled_by(@cells.size, at => at)
    .filter(
      at => not @cells[at].is_opening and match area {
        :whole_facade => true
        :places(listed) => listed.has(at)
        :gullies => gullies.any(((_, places)) => places.has(at))
      }
    )
}

// A job in a round. `heaps` has the units that it has set aside for each place.
data Crew { job: Job, area: List<Int>, left: Int, heaps: List<Int> }

fn Crew.is_at_limit(self, at: Int) -> Bool {
  @job.coat_limit != 0 and @heaps[at] == @job.coat_limit
}

// Sets a job's plaster aside for a place, until all the jobs' together would make it this thick.
fn Model.set_aside(self, edit crews: [Crew], index: Int, at: Int, target: Int) {
  while crews[index].left > 0
      and not crews[index].is_at_limit(at)
      and @promised(crews, at) < target {
    crews[index].left -= 1
    crews[index].heaps[at] += 1
  }
}

fn Model.promised(self, crews: [Crew], at: Int) -> Int {
  @cells[at].units.size + crews.sum(crew => crew.heaps[at])
}

// `faces` has the finished face that each place is to have after the round.
fn Model.take_turn(self, edit crews: [Crew], index: Int, edit faces: [Int]) {
  (kinds, blemish_depth, coat) = match crews[index].job.scope {
    :thin_places => (1, 1, 0)
    :exposed_brick => (2, 1, 0)
    :blemishes => (3, Int(@standards.blemish_depth), 0)
    :whole_wall(thickness) => (3, 1, Int(thickness))
  }

  area = copy crews[index].area
  for kind in @ranking(blemish_depth)[..kinds] {
    for at in kind {
      if area.has(at) { @set_aside(edit crews, index, at, @cells[at].finished) }
    }
  }

  // Each pass counts against the stock as a unit for every place, even one that's at its limit.
  var spare = crews[index].left
  for pass in 0..coat {
    if area.is_empty() or spare < area.size { break }
    spare -= area.size
    for at in area {
      @set_aside(edit crews, index, at, @promised(crews, at) + 1)
      if crews[index].job.coat_limit == 0 or pass < crews[index].job.coat_limit { faces[at] += 1 }
    }
  }
}

fn Model.round(edit self, round: [AimedJob]) -> List<JobReport> {
  var crews = round.map(aimed => Crew {
    job: aimed.job,
    area: @places_in(aimed.area),
    left: aimed.job.plaster,
    heaps: List.filled(@cells.size, 0),
  })

  for at in @ranking(1)[0] {
    for is_own in [true, false] {
      for index in 0..crews.size {
        if crews[index].area.has(at) == is_own {
          @set_aside(edit crews, index, at, @standards.minimum_thickness)
        }
      }
    }
  }

  var faces = List.filled_by(@cells.size, at => max(@cells[at].finished, @promised(crews, at)))
  for index in 0..crews.size { @take_turn(edit crews, index, edit faces) }
  for at, face in faces { @cells[at].finished = face }
  crews.map(crew => @plaster(crew))
}

fn Model.plaster(edit self, crew: Crew) -> JobReport {
  @jobs += 1
  daub = Daub { mix: crew.job.mix, season: @seasons, job: @jobs }
  var report = JobReport { used: crew.job.plaster - crew.left, outside: 0, patches: [] }
  for at, heap in crew.heaps {
    if heap > 0 { report.patches.push(Patch { place: at, thickness: heap }) }
    if not crew.area.has(at) { report.outside += heap }

    edit cell = @cells[at]
    for _ in 0..heap {
      cell.covered[cell.units.size] = (cell.strain, cell.damp_strain)
      cell.units.push(daub)
      (cell.strain, cell.damp_strain) = (0, 0)
      if cell.units.size == cell.finished { cell.worn_by = Map() }
    }
  }

  report
}

fn Model.season(edit self, storms: Season) {
  for storm in storms { @storm(storm) }
  @seasons += 1
}

fn Model.bricks(self) -> Int {
  @cells.flat_map(cell => cell.units).count(unit => unit is none)
}

fn Model.follow(edit self, plan: Plan, seasons: [Season]) -> List<YearRecord> {
  List.filled_by(plan.size, year => {
    for change in plan[year].spout_changes { @spouts[change.index] = change.spout }
    reports = @round(plan[year].round)
    bricks = @bricks()
    @season(seasons[year])
    YearRecord {
      plaster_used: reports.map(report => report.used),
      too_thin: @ranking(1)[0].size,
      exposed: @cells.count(cell => not cell.is_opening and cell.outer_mix() is none),
      brick_lost: bricks - @bricks(),
      shortfall: @ranking(1)[0].sum(at => @standards.minimum_thickness - @cells[at].units.size),
    }
  })
}

fn Model.compare(self, plans: [Plan], seasons: [Season]) -> List<Outcome> {
  var outcomes = List<Outcome>()
  for index, plan in plans {
    var trial = copy self
    record = trial.follow(plan, seasons)
    beaten = outcomes.find_where(other => is_better(record, other.record)) else outcomes.size
    outcomes.insert(beaten, Outcome { plan: index, record })
  }

  outcomes
}

fn is_better(record: [YearRecord], other: [YearRecord]) -> Bool {
  var shorter = 0, thinner = 0, barer = 0, dearer = 0
  for at, year in record {
    shorter += year.shortfall - other[at].shortfall
    thinner += year.too_thin - other[at].too_thin
    barer += year.exposed - other[at].exposed
    dearer += year.plaster_used.sum() - other[at].plaster_used.sum()
  }

  [shorter, thinner, barer, dearer].first_where(more => more != 0) is some(first) and first < 0
}

// Returns the most by which a place is deeper than at least half of its row's masonry.
fn Model.depth(self, at: Int) -> Int {
  row = @cells[at / @width * @width..][..@width].filter(other => not other.is_opening)
  var depth = 0
  while row.count(other => @cells[at].loss() - other.loss() > depth) * 2 >= row.size { depth += 1 }
  depth
}

// Returns each gully's depth and places.
fn Model.gullies(self) -> List<(Int, List<Int>)> {
  var gullies = List<List<Int>>()
  for at, cell in @cells {
    if cell.is_opening or @depth(at) < @standards.gully_depth { continue }

    joined = gullies.filter(gully => @touches(gully, at)).flat_map(gully => gully)
    gullies.retain(gully => not @touches(gully, at))
    gullies.push((joined + [at]).sorted())
  }

  gullies
    .map(gully => (gully.map(at => @depth(at)).max() else panic("a gully has a place"), gully))
    .sorted_by(((depth, places)) => (-depth, places[0]))
}

fn Model.touches(self, gully: [Int], at: Int) -> Bool {
  gully.any(
    other => (other / @width - at / @width).abs() <= 1 and (other % @width - at % @width).abs() <= 1
  )
}

fn Model.sources(self) -> List<Source> {
  [Source.rain, :ground].map(source => source)
    + List.filled_by(@spouts.size, index => Source.spout(index))
    + List.filled_by(@spouts.size, index => Source.spout_damp(index))
}

fn Cell.wear_by(self, source: Source) -> F64 { @worn_by.get(source) else 0.0 }

fn Model.extra_wear(self, at: Int, source: Source) -> F64 {
  row = @cells[at / @width * @width..][..@width].filter(other => not other.is_opening)
  figures = row.map(other => other.wear_by(source)).sorted_by(wear => wear)
  extra = @cells[at].wear_by(source) - figures[figures.size.ceil_div(2) - 1]
  if (extra * 1e9).round() < 1e6 { 0.0 } else { extra }
}

fn Model.shares(self, wear_by: fn(Source) -> F64) -> List<Share> {
  wears = @sources().map(source => (source, wear_by(source)))
  total = wears.sum(((_, wear)) => wear)
  wears
    .filter(((_, wear)) => wear > 0.0)
    .map(((source, wear)) => Share { source, fraction: wear / total })
}

// Returns all the water that has worn some places.
fn Model.blame(self, places: [Size]) -> List<Share> {
  @shares(source => places.sum(at => @cells[at].wear_by(source)))
}

fn Model.gully_blame(self, places: [Size]) -> List<Share> {
  extra = @shares(source => places.sum(at => @extra_wear(at, source)))
  if extra.is_empty() { @blame(places) } else { extra }
}

// The library and the model add up their floats in different orders.
const rounding = 1e-12

// Expects the model's shares, with the largest first and any ties in the model's order.
fn expect_shares(shares: [Share], modeled: [Share]) {
  in_order = modeled.map(share => share.source).sorted_by(source => -fraction_of(source, shares))
  expect shares.map(share => share.source) == in_order
  for share in shares {
    expect (share.fraction - fraction_of(share.source, modeled)).abs() <= rounding
    for other in modeled {
      if (other.fraction - fraction_of(share.source, modeled)).abs() <= rounding {
        expect fraction_of(other.source, shares) == share.fraction
      }
    }
  }
}

fn expect_largest(source: Source?, modeled: [Share]) {
  largest =
    modeled.filter(share => modeled.all(other => other.fraction <= share.fraction + rounding))
  expect source == largest.first()?.source
}

fn expect_same(wall: Wall, model: Model) {
  surface = wall.surface()
  expect surface.size == model.cells.size
  for at, place in surface {
    cell = model.cells[at]
    expect wall.coats_at(at) == cell.coats()
    expect place.brick == cell.units.count(unit => unit is none)
    expect (place.thickness, place.loss, place.damp) == (cell.units.size, cell.loss(), cell.damp)
    expect place.is_opening == cell.is_opening
    expect place.is_exposed == (not cell.is_opening and cell.outer_mix() is none)
    expect wall.runoff_from(at).map(crossed => Int(crossed)) == model.path(at)
  }

  priorities = wall.priorities()
  ranking = model.ranking(model.standards.blemish_depth)
  expect priorities.map(priority => Int(priority.place)) == ranking.flat_map(kind => kind)
  for priority in priorities {
    cell = model.cells[priority.place]
    minimum = model.standards.minimum_thickness
    expect ranking[Int(priority.defect)].has(priority.place)
    expect cell.units.size + priority.shortfall == max(cell.units.size, minimum)
    expect cell.units.size + priority.plaster == max(cell.finished, minimum)
    expect_largest(priority.source, model.blame([priority.place]))
  }

  gullies = wall.gullies()
  expect gullies.map(gully => (gully.depth, gully.places.map(at => Int(at)))) == model.gullies()
  for gully in gullies {
    expect_shares(gully.sources, model.gully_blame(gully.places))
  }
}

fn expect_agreement(trial: Trial) {
  Trial { survey, materials, rates, standards, steps } = trial
  var wall = Wall.new(survey, materials, rates, standards)
  var model = Model {
    width: survey.width,
    height: survey.height,
    cells: survey.places.map(surveyed => cell_of(surveyed, standards.sound_plaster)),
    spouts: survey.spouts,
    materials,
    rates,
    standards,
  }

  expect_same(wall, model)
  for step in steps {
    match step {
      :season(storms) => {
        wall.run_season(storms)
        model.season(storms)
      }
      :repair(job) => {
        expect wall.repair(job) == model.round([AimedJob { job, area: :whole_facade }])[0].used
      }
      :round(round) => expect wall.do_round(round) == model.round(round)
      :follow(plan, seasons) => expect wall.follow(plan, seasons) == model.follow(plan, seasons)
      :compare(plans, seasons) =>
        expect wall.compare(plans, seasons) == model.compare(plans, seasons)
      :replace_spout(index, spout) => {
        wall.replace_spout(index, spout)
        model.spouts[index] = spout
      }
      :go_on_with_a_copy => wall = wall.duplicate()
    }

    expect_same(wall, model)
  }
}

test "the wall agrees with a plain model" {
  expect_agreement(draw_trial(each(0..2500), each(Kind.all)))
}

// Unlike the one above, this finds new trials under `stet test --for`.
test "the wall agrees with a plain model, for any seed" (seed: Int) {
  for kind in Kind.all { expect_agreement(draw_trial(seed, kind)) }
}

test "two shares that only rounding tells apart are listed as a tie" {
  // Two spouts each take 7 units off the middle place. One does it in ten storms, whose wear
  // doesn't add up exactly.
  (sudden, gradual) = each((0, 1), (1, 0))
  (open, shut) = (spout_at(1, 0), Spout { ..spout_at(1, 0), roof_area: 0 })
  trial = Trial {
    survey: Survey {
      width: 3,
      height: 1,
      places: masonry(List.filled(3, (100, 20))),
      spouts: [shut, shut],
    },
    materials: dry_site.materials,
    rates: dry_site.rates,
    standards: dry_site.standards,
    steps: [
      :replace_spout(gradual, open),
      :season(List.filled(10, Storm { ..calm, roof_rain: 7 })),
      :replace_spout(gradual, shut),
      :replace_spout(sudden, open),
      :season([Storm { ..calm, roof_rain: 70 }]),
    ],
  }

  var wall = trial.new_wall()
  for step in trial.steps { take_step(edit wall, step) }
  [first, second] = wall.gullies()[0].sources else panic("both spouts cut the gully")
  expect (first.source, second.source) == (:spout(0), :spout(1))
    and first.fraction == second.fraction
  expect_agreement(trial)
}
