// Small walls, and weather and work for them, for the tests in wall_test.cpp to share.
#pragma once

#include "earthwall.hpp"

namespace samples {

using namespace earthwall;

inline const Materials materials{
    .brick = {.resistance = 50, .damp_fade = 300, .daily_drying = 100},
    .mixes = {{.resistance = 10, .damp_fade = 200, .daily_drying = 100}},
};
inline const Rates rates{.turning_depth = 0, .saturating_water = 100, .damp_wear = 10};
inline const Standards standards{.minimum_thickness = 15, .sound_plaster = 9, .blemish_depth = 2, .gully_depth = 3};

// Three places wide and two high, with 9 units of plaster over 20 of brick, and a spout in the middle.
inline Survey small_survey() {
  Spout spout{.column = 1, .row = 0, .width = 1, .roof_area = 10, .spill_per_mille = 1000};
  return {.width = 3, .height = 2, .places = std::vector(6, masonry(20, 9, 0)), .spouts = {spout}};
}

// Takes 5 units off the plaster under the spout.
inline const Storm roof_storm{.facade_rain = 0, .roof_rain = 5, .ground_damp = 0, .dry_days = 0};

inline const Job patching{.mix = 0, .plaster = 100, .scope = blemishes()};

inline const Spout leaking{.column = 1, .row = 0, .width = 1, .roof_area = 30, .spill_per_mille = 1000};

inline Wall row_of(const std::vector<Surveyed> &places, const Spout &spout, int64_t minimum) {
  auto resisting = [](int64_t resistance) { return Material{.resistance = resistance, .damp_fade = 1000, .daily_drying = 0}; };
  return Wall({.width = int64_t(places.size()), .height = 1, .places = places, .spouts = {spout}},
              {.brick = resisting(100), .mixes = {resisting(10), resisting(50)}},
              {.turning_depth = 1, .saturating_water = 1000, .damp_wear = 0},
              {.minimum_thickness = minimum, .sound_plaster = 20, .blemish_depth = 5, .gully_depth = 5});
}

// One row, whose places are sound, a blemish, exposed, too thin, slightly worn and an opening.
inline Wall neglected_wall() {
  return row_of({masonry(100, 20, 0), masonry(100, 12, 0), masonry(100, 0, 0), masonry(90, 0, 0), masonry(100, 18, 0), opening()},
                leaking, 100);
}

inline const std::vector<Season> two_seasons(2, {{.facade_rain = 0, .roof_rain = 10, .ground_damp = 0, .dry_days = 0}});
inline const SpoutChange blocking{.index = 0, .spout = {.column = 1, .row = 0, .width = 1, .roof_area = 30, .spill_per_mille = 0}};
inline const Plan patch_then_block{{.spout_changes = {}, .round = {{patching, whole_facade()}}},
                                   {.spout_changes = {blocking}, .round = {{patching, whole_facade()}}}};

inline std::vector<Plan> six_plans() {
  std::vector<Plan> plans{Plan(2), patch_then_block};
  for (Scope scope : {thin_places(), blemishes(), exposed_brick(), blemishes()}) {
    plans.push_back({{.spout_changes = {blocking}, .round = {{{.mix = 0, .plaster = 100, .scope = scope}, whole_facade()}}}, {}});
  }
  return plans;
}

// Places 2, 3 and 1 need 20, 16 and 8, and a spout spills on place 2.
inline Wall hollowed_wall() {
  return row_of({masonry(100, 20, 0), masonry(100, 12, 0), masonry(100, 0, 0), masonry(100, 4, 0), masonry(100, 18, 0), opening()},
                {.column = 2, .row = 0, .width = 1, .roof_area = 12, .spill_per_mille = 1000}, 80);
}

inline Job limited(int64_t coat_limit) { return {.mix = 0, .plaster = 100, .scope = blemishes(), .coat_limit = coat_limit}; }
inline Year limited_year(int64_t coat_limit) { return {.spout_changes = {}, .round = {{limited(coat_limit), whole_facade()}}}; }

}  // namespace samples
