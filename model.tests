// Compares the library with a slow, plain wall, which keeps each unit of thickness by itself, sends
// each source's water down alone, dries a day at a time and plasters a unit at a time.

import ./earthwall { Wall }
import ./layers { Coat }
import ./materials { Material, Materials }
import ./repairs { Job }
import ./sources { Source }
import ./survey { Spout, Standards, Surveyed }
import ./trials { Trial, draw_trial }
import ./weather { Rates, Storm }

// One unit of plaster. The jobs are counted from 1, and the survey's plaster has 0.
data Daub { mix: Int, season: Int, job: Int }

data Cell {
  is_opening: Bool,
  // Each unit from the inside out, with none for brick.
  units: List<Daub?>,
  finished: Int,
  strain: Int = 0,
  damp: Int = 0,
  worn_by: Map<Source, Int> = Map(),
}

data Model {
  width: Int,
  height: Int,
  cells: List<Cell>,
  spouts: List<Spout>,
  materials: Materials,
  rates: Rates,
  standards: Standards,
  seasons: Int = 0,
  jobs: Int = 0,
}

fn cell_of(surveyed: Surveyed, sound_plaster: Int) -> Cell {
  :masonry(section) = surveyed else return Cell { is_opening: true, units: [], finished: 0 }
  daub = Daub { mix: section.mix, season: 0, job: 0 }
  units = List<Daub?>.filled(section.brick, none) + List<Daub?>.filled(section.plaster, daub)
  finished = max(units.size, section.brick + sound_plaster)
  Cell { is_opening: false, units, finished }
}

fn Cell.outer_mix(self) -> Int? { (try @units.last())?.mix }
fn Cell.loss(self) -> Int { @finished - @units.size }

fn Cell.coats(self) -> List<Coat> {
  daubs = @units.filter_map(unit => unit)
  daubs
    .chunks_by(daub => daub.job)
    .map(coat => Coat { mix: coat[0].mix, thickness: coat.size, season: coat[0].season })
}

fn Cell.material(self, materials: Materials) -> Material {
  if @outer_mix() is some(mix) { materials.mixes[mix] } else { materials.brick }
}

fn Cell.wear(edit self, source: Source, water: Int, materials: Materials) {
  if @is_opening or water == 0 { return }
  @worn_by.get_or_insert(source, 0) += water
  @strain += water
  while not @units.is_empty() and @strain >= @material(materials).resistance {
    @strain -= @material(materials).resistance
    _ = @units.pop()
  }
}

// Pours water on a place, following the surface of `before`, and returns the column where it ends.
fn Model.pour(edit self, before: [Cell], source: Source, water: Int, start: Int) -> Int {
  var column = start % @width
  for row in start / @width..@height {
    @cells[row * @width + column].wear(source, water, @materials)
    if row == @height - 1 { break }

    next = before[(row + 1) * @width..(row + 2) * @width]
    if before[row * @width + column].is_opening or next[column].is_opening { continue }
    sides = if (row + column) % 2 == 0 {
      [column - 1, column + 1]
    } else {
      [column + 1, column - 1]
    }

    hollows = sides.filter(
      side => 0 <= side < @width
        and not next[side].is_opening
        and next[column].units.size - next[side].units.size > @rates.turning_depth
    )
    column = hollows.sorted_by(side => next[side].units.size).first() else column
  }

  column
}

fn Model.storm(edit self, storm: Storm) {
  before = copy @cells
  var pools = List.filled(@width, 0)
  for at, cell in before {
    if cell.is_opening { continue }
    end = @pour(before, :rain, storm.facade_rain, at)
    pools[end] += storm.facade_rain
  }

  for index, spout in copy @spouts {
    for drop in 0..storm.roof_rain * spout.roof_area * spout.spill_per_mille / 1000 {
      end = @pour(before, :spout(index), 1, spout.row * @width + spout.column + drop % spout.width)
      pools[end] += 1
    }
  }

  ground = pools.map(pool => min(1000, storm.ground_damp + pool * 1000 / @rates.saturating_water))
  while @seep(ground) {}

  for edit cell in @cells {
    drying = cell.material(@materials).daily_drying
    var total = 0
    for _ in 0..storm.dry_days {
      total += cell.damp
      cell.damp = max(cell.damp - drying, 0)
    }

    cell.wear(:ground, total * @rates.damp_wear / 1000, @materials)
  }
}

// Lets damp take one step, and returns whether any moved.
fn Model.seep(edit self, ground: [Int]) -> Bool {
  var has_moved = false
  for at in 0..@cells.size {
    column = at % @width
    below = if at / @width == @height - 1 { ground[column] } else { @cells[at + @width].damp }
    left = if column > 0 { @cells[at - 1].damp } else { 0 }
    right = if column < @width - 1 { @cells[at + 1].damp } else { 0 }
    reaching = max(below, max(left, right)) - @cells[at].material(@materials).damp_fade
    if not @cells[at].is_opening and reaching > @cells[at].damp {
      (@cells[at].damp, has_moved) = (reaching, true)
    }
  }

  has_moved
}

fn Model.ranking(self, blemish_depth: Int) -> List<List<Int>> {
  minimum = @standards.minimum_thickness
  lowest_first = List.filled_by(@cells.size, at => at).reversed()
  by_need = lowest_first
    .filter(at => not @cells[at].is_opening)
    .sorted_by(at => @cells[at].units.size - max(@cells[at].finished, minimum))

  thin =
    by_need.filter(at => @cells[at].units.size < minimum).sorted_by(at => @cells[at].units.size)
  bare = by_need.filter(at => not thin.has(at) and @cells[at].outer_mix() is none)
  marked = by_need.filter(
    at => not thin.has(at) and not bare.has(at) and @cells[at].loss() >= blemish_depth
  )
  [thin, bare, marked]
}

fn Model.plaster(edit self, at: Int, mix: Int, target: Int, edit left: Int) {
  daub = Daub { mix, season: @seasons, job: @jobs }
  edit cell = @cells[at]
  while cell.units.size < target and left > 0 {
    cell.units.push(daub)
    (cell.strain, left) = (0, left - 1)
    if cell.units.size >= cell.finished { (cell.finished, cell.worn_by) = (cell.units.size, Map()) }
  }
}

fn Model.repair(edit self, job: Job) -> Int {
  (kinds, blemish_depth, coat) = match job.scope {
    :thin_places => (1, 1, 0)
    :exposed_brick => (2, 1, 0)
    :blemishes => (3, Int(@standards.blemish_depth), 0)
    :whole_wall(thickness) => (3, 1, Int(thickness))
  }

  @jobs += 1
  ranking = @ranking(blemish_depth)
  var left: Int = job.plaster
  for at in ranking[0] {
    @plaster(at, job.mix, @standards.minimum_thickness, edit left)
  }

  for kind in ranking[..kinds] {
    for at in kind { @plaster(at, job.mix, @cells[at].finished, edit left) }
  }

  masonry = List.filled_by(@cells.size, at => at).filter(at => not @cells[at].is_opening)
  for _ in 0..coat {
    if masonry.is_empty() or left < masonry.size { break }
    for at in masonry { @plaster(at, job.mix, @cells[at].units.size + 1, edit left) }
  }

  job.plaster - left
}

// Returns each gully's places, in the order of their heads.
fn Model.gullies(self) -> List<List<Int>> {
  var gullies = List<List<Int>>()
  for at, cell in @cells {
    row = @cells[at / @width * @width..][..@width].filter(other => not other.is_opening)
    shallower = row.count(other => cell.loss() - other.loss() >= @standards.gully_depth)
    if cell.is_opening or shallower * 2 < row.size { continue }

    joined = gullies.filter(gully => @touches(gully, at)).flat_map(gully => gully)
    gullies.retain(gully => not @touches(gully, at))
    gullies.push((joined + [at]).sorted())
  }

  gullies.sorted()
}

fn Model.touches(self, gully: [Int], at: Int) -> Bool {
  gully.any(
    other => (other / @width - at / @width).abs() <= 1 and (other % @width - at % @width).abs() <= 1
  )
}

fn expect_same(wall: Wall, model: Model) {
  for at, place in wall.surface() {
    cell = model.cells[at]
    expect wall.coats_at(at) == cell.coats()
    expect place.brick == cell.units.count(unit => unit is none)
    expect (place.thickness, place.loss, place.damp) == (cell.units.size, cell.loss(), cell.damp)
    expect place.is_exposed == (not cell.is_opening and cell.outer_mix() is none)
  }

  ranking = model.ranking(model.standards.blemish_depth)
  expect wall.priorities().map(priority => Int(priority.place)) == ranking.flat_map(kind => kind)
  for priority in wall.priorities() {
    worn_by = model.cells[priority.place].worn_by
    expect ranking[Int(priority.defect)].has(priority.place)
    expect priority.source.map(source => worn_by[source]) == worn_by.values().max()
  }

  gullies = wall.gullies()
  expect gullies.map(gully => gully.places.map(at => Int(at))).sorted() == model.gullies()
  for gully in gullies {
    var worn_by = Map<Source, Int>()
    for at in gully.places {
      for source, wear in model.cells[at].worn_by { worn_by.get_or_insert(source, 0) += wear }
    }

    expect gully.sources.size == worn_by.size
    expect gully.sources.map(share => -share.fraction).is_sorted()
    for share in gully.sources {
      expect share.fraction == F64(worn_by[share.source]) / F64(worn_by.values().sum())
    }
  }
}

fn expect_agreement(trial: Trial) {
  Trial { survey, materials, rates, standards, steps } = trial
  var wall = Wall.new(survey, materials, rates, standards)
  var model = Model {
    width: survey.width,
    height: survey.height,
    cells: survey.places.map(surveyed => cell_of(surveyed, standards.sound_plaster)),
    spouts: survey.spouts,
    materials,
    rates,
    standards,
  }

  expect_same(wall, model)
  for step in steps {
    match step {
      :season(storms) => {
        wall.run_season(storms)
        for storm in storms { model.storm(storm) }
        model.seasons += 1
      }
      :repair(job) => expect wall.repair(job) == model.repair(job)
      :replace_spout(index, spout) => {
        wall.replace_spout(index, spout)
        model.spouts[index] = spout
      }
      :go_on_with_a_copy => wall = wall.duplicate()
    }

    expect_same(wall, model)
  }
}

test "the wall agrees with a plain model" { expect_agreement(draw_trial(each(0..1000))) }

// Unlike the one above, this finds new trials under `stet test --for`.
test "the wall agrees with a plain model, for any seed" (seed: Int) {
  expect_agreement(draw_trial(seed))
}
