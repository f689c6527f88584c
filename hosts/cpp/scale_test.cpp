// Checks sizes and speed. It works on large walls, and with every number at the top of its range, where
// an overflow would throw. The large walls' side can be given as an argument.
#include <cstdio>
#include <cstdlib>
#include <ctime>

#include "earthwall.hpp"
#include "expect.hpp"

using namespace earthwall;

constexpr int64_t max_side = 10'000, max_thickness = 10'000'000, max_spouts = 10'000;
constexpr int64_t max_resistance = 1'000'000'000'000, max_stock = int64_t(1) << 56;

static const Job largest_job{.mix = 0, .plaster = max_stock, .scope = whole_wall(max_thickness)};

struct Extreme {
  int64_t width, height, spouts, resistance, ground_damp = 1000;
};

// Returns a wall of the thickest masonry, after two of the worst storms.
static Wall weathered(const Extreme &extreme) {
  Survey survey{.width = extreme.width, .height = extreme.height, .places = {}, .spouts = {}};
  for (int64_t at = 0; at < extreme.width * extreme.height; at++) {
    survey.places.push_back(masonry(max_thickness, max_thickness - at * at % 97, 0));
  }
  survey.spouts.assign(extreme.spouts, {.column = 0, .row = 0, .width = 1, .roof_area = 10'000'000, .spill_per_mille = 1000});

  Material material{.resistance = extreme.resistance, .damp_fade = 0, .daily_drying = 0};
  Wall wall(survey, {.brick = material, .mixes = {material}},
            {.turning_depth = 0, .saturating_water = 1'000'000'000'000, .damp_wear = 1'000'000'000},
            {.minimum_thickness = max_thickness, .sound_plaster = max_thickness, .blemish_depth = 1, .gully_depth = 1});
  Storm worst{.facade_rain = 100'000, .roof_rain = 100'000, .ground_damp = extreme.ground_damp, .dry_days = 100'000};
  wall.run_season({worst, worst});
  return wall;
}

struct Thinness {
  int64_t places = 0, shortfall = 0;
};

static Thinness thinness_of(const Wall &wall) {
  Thinness thin;
  for (const Surface &place : wall.surface()) {
    if (place.thickness >= max_thickness) continue;
    thin.places++;
    thin.shortfall += max_thickness - place.thickness;
  }
  return thin;
}

static void ranks_thin_places_first(const Wall &wall, const Thinness &thin) {
  auto surface = wall.surface();
  auto ranked = wall.priorities();
  for (int64_t index = 0; index < thin.places; index++) EXPECT(surface[ranked.at(index).place].thickness < max_thickness);
}

static void prefers_the_largest_jobs_to_none(const Wall &wall, const Thinness &thin) {
  Plan lavish{{.spout_changes = {}, .round = {{largest_job, in_gullies()}, {largest_job, whole_facade()}}}};
  auto outcomes = wall.compare({Plan(1), lavish}, {{}});
  const YearRecord &best = outcomes.at(0).record.at(0), &worst = outcomes.at(1).record.at(0);
  EXPECT(best.too_thin == 0 && best.shortfall == 0);
  EXPECT(worst.too_thin == thin.places && worst.shortfall == thin.shortfall);
}

// Every place takes all of it, and a hole needs that much to reach the minimum.
static void lays_the_largest_coat_limit(Wall wall, const Extreme &extreme) {
  Job limited = largest_job;
  limited.coat_limit = max_thickness;
  EXPECT(wall.repair(limited) == extreme.width * extreme.height * max_thickness);
}

static void makes_every_place_good(Wall wall, const Extreme &extreme) {
  wall.repair(largest_job);
  EXPECT(wall.priorities().empty());
  EXPECT(int64_t(wall.runoff_from(0).size()) == extreme.height);
}

// It names the wall first, so that a failure shows which one it was.
static void check_extreme(const Extreme &extreme) {
  std::printf("%ld by %ld, with %ld spouts, resistance %ld and ground damp %ld\n", long(extreme.width), long(extreme.height),
              long(extreme.spouts), long(extreme.resistance), long(extreme.ground_damp));
  std::fflush(stdout);

  const Wall wall = weathered(extreme);
  Thinness thin = thinness_of(wall);
  std::printf("  %ld thin places, %zu gullies\n", long(thin.places), wall.gullies().size());
  ranks_thin_places_first(wall, thin);
  prefers_the_largest_jobs_to_none(wall, thin);
  lays_the_largest_coat_limit(wall, extreme);
  makes_every_place_good(wall, extreme);
}

// Its minimum is 400, and its sound plaster 20.
static Wall square_wall(int64_t side, Surveyed place) {
  Material mud{.resistance = 100, .damp_fade = 100, .daily_drying = 100};
  return Wall({.width = side, .height = side, .places = std::vector(side * side, place), .spouts = {}},
              {.brick = mud, .mixes = {mud}}, {.turning_depth = 0, .saturating_water = 1000, .damp_wear = 1},
              {.minimum_thickness = 400, .sound_plaster = 20, .blemish_depth = 1, .gully_depth = 1});
}

// Returns the processor time that some work takes, which is never 0.
template <class Work>
static double time_of(Work work) {
  std::clock_t start = std::clock();
  work();
  return std::clock() - start + 1;
}

// The paths from the top row cross as many places as a storm does, so they shouldn't take much longer.
static void traces_quickly(int64_t side) {
  Wall wall = square_wall(side, masonry(400, 20, 0));
  double storm = time_of([&] { wall.run_season({{.facade_rain = 1, .roof_rain = 0, .ground_damp = 0, .dry_days = 0}}); });
  double paths = time_of([&] {
    for (int64_t column = 0; column < side; column++) wall.runoff_from(column);
  });
  std::printf("The paths from the top row took as long as %.1f storms\n", paths / storm);
  EXPECT(paths < 20 * storm);
}

// Has a job for every ten places, each with no stock.
static Round empty_jobs(int64_t place_count) {
  Round round;
  for (int64_t at = 0; at < place_count; at++) {
    if (at % 10 == 0) round.push_back({{.mix = 0, .plaster = 0, .scope = whole_wall(1)}, at_places({})});
    round.back().area.places.push_back(at);
  }
  return round;
}

// Does a round of many jobs, which shouldn't take much longer than one job for the whole wall.
static YearRecord do_quickly(Wall wall, const Round &round) {
  Wall repaired = wall;
  double repair = time_of([&] { repaired.repair({.mix = 0, .plaster = max_stock, .scope = whole_wall(1)}); });
  std::vector<YearRecord> record;
  double jobs = time_of([&] { record = wall.follow({{.spout_changes = {}, .round = round}}, {{}}); });
  std::printf("A round of %zu jobs, with a coat limit of %ld on the first, took as long as %.1f repairs\n", round.size(),
              long(round.front().job.coat_limit), jobs / repair);
  EXPECT(jobs < 100 * repair);
  return record.at(0);
}

// The wall is all too thin, and every other job has no stock, so half of it draws on other areas' jobs.
static void does_many_jobs_quickly(int64_t side) {
  Round round = empty_jobs(side * side);
  for (size_t index = 0; index < round.size(); index += 2) round[index].job.plaster = 400;
  EXPECT(do_quickly(square_wall(side, masonry(390, 0, 0)), round).too_thin == 0);
}

// Every place draws its limit from the first job and the last, and all those between are empty.
static void does_many_limited_jobs_quickly(int64_t side) {
  Round round = empty_jobs(side * side);
  round.front().job = round.back().job = {.mix = 0, .plaster = max_stock, .scope = whole_wall(1), .coat_limit = 4};
  YearRecord year = do_quickly(square_wall(side, masonry(390, 0, 0)), round);
  EXPECT(year.too_thin == side * side);
  EXPECT(year.plaster_used.front() == 4 * side * side && year.plaster_used.back() == 4 * side * side);
}

int main(int argument_count, char **arguments) {
  int64_t side = argument_count > 1 ? std::atoi(arguments[1]) : 1000;
  constexpr int64_t leaves_half_thin = 20'000'100;
  check_extreme({.width = side, .height = side, .spouts = 20, .resistance = leaves_half_thin});
  check_extreme({.width = max_side, .height = 2, .spouts = max_spouts, .resistance = 1});
  check_extreme({.width = 2, .height = max_side, .spouts = 20, .resistance = 1});
  check_extreme({.width = 3, .height = 200, .spouts = max_spouts, .resistance = max_resistance});

  // On dry ground, the spouts' damp spreads to every place.
  check_extreme({.width = side, .height = side, .spouts = 1, .resistance = leaves_half_thin, .ground_damp = 0});
  check_extreme({.width = 3, .height = 20, .spouts = max_spouts, .resistance = max_resistance, .ground_damp = 0});

  traces_quickly(side);
  does_many_jobs_quickly(side);
  does_many_limited_jobs_quickly(side);
  std::puts("The tests of size and speed passed.");
}
