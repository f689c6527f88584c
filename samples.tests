// Small walls for the tests to share.

import ./areas { Area }
import ./earthwall { Wall }
import ./jobs { AimedJob, Job, Scope }
import ./materials { Material, Materials }
import ./place { Place }
import ./sources { Share, Source }
import ./survey { Section, Spout, Standards, Survey, Surveyed }
import ./weather { Rates, Storm }

pub const mud = 0
pub const shea = 1

pub const sample_materials = Materials {
  brick: Material { resistance: 50, damp_fade: 300, daily_drying: 100 },
  mixes: [
    Material { resistance: 10, damp_fade: 200, daily_drying: 100 },
    Material { resistance: 100, damp_fade: 100, daily_drying: 20 },
  ],
}

pub const sample_rates = Rates { turning_depth: 0, saturating_water: 1000, damp_wear: 10 }

pub const sample_standards = Standards {
  minimum_thickness: 15,
  sound_plaster: 9,
  blemish_depth: 2,
  gully_depth: 3,
}

// Reads a drawing with a word for each row. A digit is that much mud plaster over 20 units of
// brick, a letter is bare brick from 1 (a) to 26 (z) units thick, and # is an opening.
pub fn draw(drawing: Str) -> Survey {
  rows = drawing.words().list()
  places = rows.flat_map(row => row.bytes.map(mark => surveyed_as(mark)))
  Survey { width: rows[0].size, height: rows.size, places, spouts: [] }
}

fn surveyed_as(mark: u8) -> Surveyed {
  match mark {
    '0'..='9' => :masonry(Section { brick: 20, plaster: mark - '0', mix: mud })
    'a'..='z' => :masonry(Section { brick: mark - 'a' + 1, plaster: 0, mix: mud })
    else => :opening
  }
}

pub fn places_of(drawing: Str) -> List<Place> {
  draw(drawing).places.map(surveyed => Place.new(surveyed, sample_standards))
}

pub fn wall_of(drawing: Str, spouts: [Spout] = []) -> Wall {
  Wall.new(Survey { ..draw(drawing), spouts }, sample_materials, sample_rates, sample_standards)
}

// All that a wall needs besides its survey.
pub data Site { materials: Materials, rates: Rates, standards: Standards }

// No damp gets into a wall here.
pub const dry_site = Site {
  materials: Materials { brick: sealed(100), mixes: [sealed(10), sealed(50)] },
  rates: Rates { turning_depth: 1, saturating_water: 1000, damp_wear: 0 },
  standards: Standards {
    minimum_thickness: 80,
    sound_plaster: 20,
    blemish_depth: 5,
    gully_depth: 5,
  },
}

fn sealed(resistance: Int) -> Material { Material { resistance, damp_fade: 1000, daily_drying: 0 } }

pub fn Site.with_minimum(self, minimum_thickness: Int) -> Site {
  Site { ..self, standards: Standards { ..@standards, minimum_thickness } }
}

pub fn Site.wall(self, places: [Surveyed], spouts: [Spout] = [], height: Int = 1) -> Wall {
  survey = Survey { width: places.size / height, height, places, spouts }
  Wall.new(survey, @materials, @rates, @standards)
}

// Takes the brick and the plaster of each place.
pub fn masonry(sections: [(Int, Int)], mix: Size = mud) -> List<Surveyed> {
  sections.map(((brick, plaster)) => Surveyed.masonry(Section { brick, plaster, mix }))
}

// Spills one unit of water for each unit of rain on the roof.
pub fn spout_at(column: Size, row: Size) -> Spout {
  Spout { column, row, width: 1, roof_area: 1, spill_per_mille: 1000 }
}

pub const calm = Storm { facade_rain: 0, roof_rain: 0, ground_damp: 0, dry_days: 0 }

pub fn thicknesses(wall: Wall) -> List<Int> { wall.surface().map(place => place.thickness) }

pub fn losses(wall: Wall) -> List<Int> { wall.surface().map(place => place.loss) }

pub fn aimed(
  mix: Size,
  plaster: Size,
  scope: Scope,
  area: Area = :whole_facade,
  limit: Int = 0,
) -> AimedJob {
  AimedJob { job: Job { mix, plaster, scope, coat_limit: limit }, area }
}

// Returns what each job used, how much of that was outside its area, and its coats by place.
pub fn work(edit wall: Wall, round: [AimedJob]) -> List<(Int, Int, List<(Int, Int)>)> {
  wall.do_round(round).map(
    report => (
      Int(report.used),
      Int(report.outside),
      report.patches.map(patch => (Int(patch.place), Int(patch.thickness))),
    )
  )
}

pub fn holds(area: Area, at: Size, wall: Wall) -> Bool {
  match area {
    :whole_facade => true
    :places(listed) => listed.has(at)
    :gullies => wall.gullies().any(gully => gully.places.has(at))
  }
}

pub fn fraction_of(source: Source, shares: [Share]) -> F64 {
  shares.first_where(share => share.source == source)?.fraction else panic("{source} isn't named")
}

pub const leaking_spout = Spout { ..spout_at(1, 0), roof_area: 30 }

// One row, whose places are sound, a blemish, exposed, too thin, slightly worn and an opening. The
// exposed place and the thin one are a gully, and a spout spills on the blemish.
pub fn neglected_wall() -> Wall {
  places = masonry([(100, 20), (100, 12), (100, 0), (90, 0), (100, 18)]) + [:opening]
  dry_site.with_minimum(100).wall(places, [leaking_spout])
}
