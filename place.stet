// One cell of the thickness map, and what has happened to it.

import ./layers { Coat, Layers, Wear, is_built_on, is_weaker, is_worn_from }
import ./materials { Materials }
import ./sources { Flow, Proportions, Source, Tally }
import ./survey { PerMille, Section, Standards, Surveyed }

// Only this module can wear a place, or say what wore it.
pub type Place {
  // An opening has no thickness, and never gets any.
  pub readonly is_opening: Bool,
  pub readonly layers: Layers,
  // How thick the place is when it's in good repair.
  pub readonly finished: Int,
  pub damp: PerMille = 0,
  // Whose damp it is, as of the last time that it was made damper.
  pub damp_from: Proportions = Proportions.all_rising(),
  // The thickness that each source has taken, since it was last in good repair.
  pub readonly worn_by: Tally = Tally.new(),
}

pub spec fn is_as_surveyed(place: Place, surveyed: Surveyed, sound_plaster: Int) -> Bool {
  layers = place.layers
  place.damp == 0 and every source: Source { not place.worn_by.blames(source) } and match surveyed {
    :opening => place.is_opening and layers.thickness == 0 and place.finished == 0
    :masonry(Section { brick, plaster, mix }) => not place.is_opening
      and layers.brick == brick
      and layers.thickness == brick + plaster
      and layers.coats.size <= 1
      and every laid in layers.coats { laid.coat.mix == mix and laid.coat.season == 0 }
      and place.finished == brick + max(plaster, sound_plaster)
  }
}

pub fn Place.new(surveyed: Surveyed, standards: Standards) -> Place {
  claim is_as_surveyed(result, surveyed, standards.sound_plaster)

  :masonry(section) = surveyed
    else return Place { is_opening: true, layers: Layers.new(0), finished: 0 }

  var layers = Layers.new(section.brick)
  if section.plaster > 0 {
    layers.add_coat(Coat { mix: section.mix, thickness: section.plaster, season: 0 })
  }

  finished = section.brick + max(section.plaster, standards.sound_plaster)
  Place { is_opening: false, layers, finished }
}

// Returns how far the surface lies behind its finished face.
pub fn Place.loss(self) -> Int { @finished - @layers.thickness }

pub fn Place.is_exposed(self) -> Bool { not @is_opening and @layers.coats.is_empty() }

pub fn Place.is_thinner_than(self, minimum: Int) -> Bool {
  not @is_opening and @layers.thickness < minimum
}

pub fn Place.shortfall(self, minimum: Int) -> Size {
  if @is_thinner_than(minimum) { minimum - @layers.thickness } else { 0 }
}

pub spec fn volume(places: [Place]) -> Int { places.sum(place => place.layers.thickness) }

// Says that every place has only lost material, and only from its outside. Its finished face is
// where it was, and it's an opening only if it was one.
pub spec fn are_worn_from(now: [Place], before: [Place]) -> Bool {
  now.size == before.size and every at in 0..now.size {
    is_worn_from(now[at].layers, before[at].layers)
      and now[at].is_opening == before[at].is_opening
      and now[at].finished == before[at].finished
  }
}

// Says that `now` has at most one more coat than `before`, of this mix and date, and that an
// opening has none.
pub spec fn is_coated_from(now: Place, before: Place, mix: Int, season: Int) -> Bool {
  now.layers.coats.size <= before.layers.coats.size + if before.is_opening { 0 } else { 1 }
    and every i in before.layers.coats.size..now.layers.coats.size {
      now.layers.coats[i].coat.mix == mix and now.layers.coats[i].coat.season == season
    }
}

// Says that each place blames all that it did, and blames something new only if it's weaker. One
// that's weaker blames something.
pub spec fn are_blamed_for_wear(now: [Place], before: [Place]) -> Bool {
  now.size == before.size and every at in 0..now.size {
    not is_weaker(before[at].layers, now[at].layers)
      and every source: Source {
        if is_weaker(now[at].layers, before[at].layers) {
          if before[at].worn_by.blames(source) { now[at].worn_by.blames(source) }
        } else {
          now[at].worn_by.blames(source) == before[at].worn_by.blames(source)
        }
      }
      and if is_weaker(now[at].layers, before[at].layers) {
        any source: Source { now[at].worn_by.blames(source) }
      }
  }
}

pub spec fn newly_blames(now: Place, before: Place, source: Source) -> Bool {
  now.worn_by.blames(source) and not before.worn_by.blames(source)
}

// Says that this water, which reached the ground, had some of a spout's in it.
pub spec fn has_landed(spout: Size, landed: [Flow]) -> Bool {
  any flow in landed { flow.carries(:spout(spout)) }
}

// Says that no damp, and no wear by damp, is blamed on a spout unless its water reached the ground.
pub spec fn is_damp_explained(places: [Place], landed: [Flow]) -> Bool {
  every place in places {
    every spout: Size {
      if place.damp_from.blames(:spout_damp(spout)) or place.worn_by.blames(:spout_damp(spout)) {
        has_landed(spout, landed)
      }
    }
  }
}

pub spec fn keeps_blame_until_filled(now: Place, before: Place) -> Bool {
  is_filled =
    now.layers.thickness > before.layers.thickness and now.layers.thickness >= now.finished
  every source: Source {
    now.worn_by.blames(source) == (before.worn_by.blames(source) and not is_filled)
  }
}

// Says that a finished face never falls, that no new coat stands proud of it, and that only an even
// coat raises it beyond the plaster.
pub spec fn keeps_face(now: Place, before: Place, is_due_even_coat: Bool) -> Bool {
  now.finished >= before.finished
    and now.layers.thickness <= max(before.layers.thickness, now.finished)
    and (is_due_even_coat or now.finished <= max(before.finished, now.layers.thickness))
}

// Says that a place's face is where this work puts it, if the place has been coated and the coats
// don't go beyond that.
pub spec fn is_faced_by(now: Place, before: Place, work: Work) -> Bool {
  if now.layers.thickness == before.layers.thickness { return now.finished == before.finished }
  face = max(before.finished, before.layers.thickness + work.urgent) + work.even_coats
  face <= now.finished <= max(face, now.layers.thickness)
}

// Says that the places have only gained coats, and what follows from that.
pub spec fn are_replastered(now: [Place], before: [Place]) -> Bool {
  now.size == before.size and every at in 0..now.size {
    is_built_on(now[at].layers, before[at].layers)
      and now[at].layers.thickness >= before[at].layers.thickness
      and keeps_blame_until_filled(now[at], before[at])
      and now[at].is_opening == before[at].is_opening
      and identical(now[at].damp_from, before[at].damp_from)
  }
}

// Wears the place as some water would by running over it. Water that finds nothing left to wear
// takes no blame.
pub fn Place.wear(edit self, flow: Flow, materials: Materials) {
  claim is_worn_from(@layers, old @layers)
  claim identical(self, Place { ..old self, layers: @layers, worn_by: @worn_by })

  // Each of the water's sources is blamed just if the place was weakened, which takes some water
  // and some masonry.
  spec could_wear = flow.water > 0 and not old @is_opening and old @layers.thickness > 0
  claim if is_weaker(@layers, old @layers) {
    could_wear and any source: Source { flow.carries(source) }
  } else {
    not is_weaker(old @layers, @layers)
  }

  claim every source: Source {
    @worn_by.blames(source)
      == ((old @worn_by).blames(source)
        or (flow.carries(source) and is_weaker(@layers, old @layers)))
  }

  if @is_opening or flow.water == 0 or @layers.thickness == 0 { return }

  // Water is blamed for the thickness that it takes, which is little if the surface is hard.
  taken = @layers.wash(flow.water, materials)
  @worn_by.add_wear(flow, taken)
}

// Wears the place by its damp.
pub fn Place.crumble(edit self, wear: Wear, materials: Materials) {
  claim is_worn_from(@layers, old @layers) and not is_weaker(old @layers, @layers)
  claim identical(self, Place { ..old self, layers: @layers, worn_by: @worn_by })

  // Each of the damp's sources is blamed just if the place was weakened.
  claim every source: Source {
    @worn_by.blames(source)
      == ((old @worn_by).blames(source)
        or (@damp_from.blames(source) and is_weaker(@layers, old @layers)))
  }

  erosion = @layers.erode(wear, materials)
  if erosion.water > 0 {
    @worn_by.add_wear(@damp_from.flow_of(erosion.water), erosion.taken)
  }
}

// What all of a round's jobs do at one place that can move its finished face.
pub data Work {
  // The plaster that it draws to reach the minimum.
  urgent: Size = 0,
  // The even coats that are aimed at it, including whatever it misses of them.
  even_coats: Size = 0,
}

// Puts on a coat. A round's first coat here comes with all of that round's work, and any later one
// with none, so that the place is only made good if it reaches the face that the round leaves.
pub fn Place.add_coat(edit self, coat: Coat, work: Work) {
  // Being built up beyond its face gives a thin place a new one, and the even coats raise that.
  @finished = max(@finished, @layers.thickness + work.urgent) + work.even_coats

  @layers.add_coat(coat)
  if @layers.thickness >= @finished { @worn_by = Tally.new() }
}

// What a place looks like now.
pub data Surface {
  is_opening: Bool,
  // It's masonry, and has no plaster left.
  is_exposed: Bool,
  // Of the brick and the plaster together.
  thickness: Int,
  brick: Int,
  // How far the surface lies behind its finished face.
  loss: Int,
  // In thousandths of saturation.
  damp: Int,
}

pub fn Place.surface(self) -> Surface {
  Surface {
    is_opening: @is_opening,
    is_exposed: @is_exposed(),
    thickness: @layers.thickness,
    brick: @layers.brick,
    loss: @loss(),
    damp: @damp,
  }
}
