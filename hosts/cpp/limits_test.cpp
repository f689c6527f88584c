// Runs every call on a large wall, and with every number at the top of its range, where an overflow
// would throw. The large wall's side can be given as an argument.
#include <cstdio>
#include <cstdlib>
#include <ctime>

#include "earthwall.hpp"

using namespace earthwall;

constexpr int64_t max_side = 10'000, max_thickness = 10'000'000, max_spouts = 10'000;

// Weathers a wall, and returns whether all of its thin places are then ranked first and repaired.
static bool survives(int64_t width, int64_t height, int64_t spouts, int64_t resistance, int64_t ground_damp = 1000) {
  Survey survey{.width = width, .height = height, .places = {}, .spouts = {}};
  for (int64_t at = 0; at < width * height; at++) {
    survey.places.push_back(masonry(max_thickness, max_thickness - at * at % 97, 0));
  }
  survey.spouts.assign(spouts, {.column = 0, .row = 0, .width = 1, .roof_area = 10'000'000, .spill_per_mille = 1000});

  Material material{.resistance = resistance, .damp_fade = 0, .daily_drying = 0};
  Wall wall(survey, {.brick = material, .mixes = {material}},
            {.turning_depth = 0, .saturating_water = 1'000'000'000'000, .damp_wear = 1'000'000'000},
            {.minimum_thickness = max_thickness, .sound_plaster = max_thickness, .blemish_depth = 1, .gully_depth = 1});
  Storm worst{.facade_rain = 100'000, .roof_rain = 100'000, .ground_damp = ground_damp, .dry_days = 100'000};
  wall.run_season({worst, worst});

  auto surface = wall.surface();
  auto ranked = wall.priorities();
  size_t thin = 0;
  int64_t shortfall = 0;
  for (const Surface &place : surface) {
    if (place.thickness >= max_thickness) continue;
    thin++;
    shortfall += max_thickness - place.thickness;
  }
  for (size_t index = 0; index < thin; index++) {
    if (surface[ranked.at(index).place].thickness >= max_thickness) return false;
  }

  std::printf("%ld by %ld: %zu thin places, %zu gullies\n", long(width), long(height), thin, wall.gullies().size());
  Job largest{.mix = 0, .plaster = int64_t(1) << 56, .scope = whole_wall(max_thickness)};
  Plan lavish{{.spout_changes = {}, .round = {{largest, in_gullies()}, {largest, whole_facade()}}}};
  auto outcomes = wall.compare({Plan(1), lavish}, {{}});
  if (outcomes.at(0).record.at(0).too_thin != 0 || outcomes.at(1).record.at(0).too_thin != int64_t(thin)) return false;
  if (outcomes[0].record[0].shortfall != 0 || outcomes[1].record[0].shortfall != shortfall) return false;

  // Every place takes the largest coat limit, and a hole needs all of that to reach the minimum.
  Job limited = largest;
  limited.coat_limit = max_thickness;
  if (Wall(wall).repair(limited) != width * height * max_thickness) return false;

  Wall repaired = wall;
  repaired.repair(largest);
  return repaired.priorities().empty() && int64_t(repaired.runoff_from(0).size()) == height;
}

// The paths from the top row cross as many places as a storm does, so they shouldn't take much longer.
static bool traces_quickly(int64_t side) {
  Material mud{.resistance = 100, .damp_fade = 100, .daily_drying = 100};
  Wall wall({.width = side, .height = side, .places = std::vector(side * side, masonry(400, 20, 0)), .spouts = {}},
            {.brick = mud, .mixes = {mud}}, {.turning_depth = 0, .saturating_water = 1000, .damp_wear = 1},
            {.minimum_thickness = 400, .sound_plaster = 20, .blemish_depth = 1, .gully_depth = 1});
  std::clock_t start = std::clock();
  wall.run_season({{.facade_rain = 1, .roof_rain = 0, .ground_damp = 0, .dry_days = 0}});
  std::clock_t after_storm = std::clock();
  for (int64_t column = 0; column < side; column++) wall.runoff_from(column);
  double storms = double(std::clock() - after_storm) / (after_storm - start + 1);
  std::printf("The paths from the top row took as long as %.1f storms\n", storms);
  return storms < 20;
}

// A round with a job for every ten places shouldn't take much longer than one job for them all. The
// wall is all too thin, and every other job has no stock, so half of it draws on other areas' jobs.
static bool does_many_jobs_quickly(int64_t side) {
  Material mud{.resistance = 100, .damp_fade = 100, .daily_drying = 100};
  Wall wall({.width = side, .height = side, .places = std::vector(side * side, masonry(390, 0, 0)), .spouts = {}},
            {.brick = mud, .mixes = {mud}}, {.turning_depth = 0, .saturating_water = 1000, .damp_wear = 1},
            {.minimum_thickness = 400, .sound_plaster = 20, .blemish_depth = 1, .gully_depth = 1});
  Round round;
  for (int64_t at = 0; at < side * side; at++) {
    if (at % 10 == 0) round.push_back({{.mix = 0, .plaster = at % 20 == 0 ? 400 : 0, .scope = whole_wall(1)}, at_places({})});
    round.back().area.places.push_back(at);
  }

  Wall repaired = wall, unworked = wall;
  std::clock_t start = std::clock();
  repaired.repair({.mix = 0, .plaster = int64_t(1) << 56, .scope = whole_wall(1)});
  std::clock_t after_repair = std::clock();
  auto record = wall.follow({{.spout_changes = {}, .round = round}}, {{}});
  double repairs = double(std::clock() - after_repair) / (after_repair - start + 1);
  std::printf("A round of %zu jobs took as long as %.1f repairs\n", round.size(), repairs);
  if (record.at(0).too_thin != 0 || repairs >= 100) return false;

  // Now every place draws its limit from the first job and the last, and all those between are empty.
  for (AimedJob &aimed : round) aimed.job.plaster = 0;
  round.front().job = round.back().job = {.mix = 0, .plaster = int64_t(1) << 56, .scope = whole_wall(1), .coat_limit = 4};
  std::clock_t before_limited = std::clock();
  record = unworked.follow({{.spout_changes = {}, .round = round}}, {{}});
  repairs = double(std::clock() - before_limited) / (after_repair - start + 1);
  std::printf("With coat limits, it took as long as %.1f repairs\n", repairs);
  const auto &used = record.at(0).plaster_used;
  return record.at(0).too_thin == side * side && used.front() == 4 * side * side && used.back() == used.front() && repairs < 100;
}

int main(int argument_count, char **arguments) {
  int64_t side = argument_count > 1 ? std::atoi(arguments[1]) : 1000;
  constexpr int64_t hardest = 1'000'000'000'000, leaves_half_thin = 20'000'100;
  bool has_passed = survives(side, side, 20, leaves_half_thin) && survives(max_side, 2, max_spouts, 1)
      && survives(2, max_side, 20, 1) && survives(3, 200, max_spouts, hardest) && traces_quickly(side);
  // On dry ground, the spouts' damp spreads to every place.
  has_passed = has_passed && survives(side, side, 1, leaves_half_thin, 0) && survives(3, 20, max_spouts, hardest, 0);
  has_passed = has_passed && does_many_jobs_quickly(side);
  std::puts(has_passed ? "The limits hold." : "limits_test.cpp: failed");
  return has_passed ? 0 : 1;
}
