// Runs the case that's named, checks its answers, and prints the processor time of its last step in
// milliseconds. Only slow/compare_speed.py judges that time.
#include <algorithm>
#include <cstdio>
#include <ctime>
#include <map>
#include <string>

#include "earthwall.hpp"
#include "expect.hpp"

using namespace earthwall;

static Wall new_wall(int64_t width, int64_t height) {
  Survey survey{.width = width, .height = height, .places = std::vector(width * height, masonry(4000, 270, 0)), .spouts = {}};
  for (int64_t k = 0; k < width / 100; k++) {
    survey.spouts.push_back({.column = 100 * k + 5, .row = 10, .width = 3, .roof_area = 4000, .spill_per_mille = 50});
  }
  Materials materials{.brick = {.resistance = 900, .damp_fade = 70, .daily_drying = 60},
                      .mixes = {{.resistance = 260, .damp_fade = 55, .daily_drying = 50},
                                {.resistance = 700, .damp_fade = 40, .daily_drying = 30}}};
  return Wall(survey, materials, {.turning_depth = 5, .saturating_water = 1500, .damp_wear = 220},
              {.minimum_thickness = 3900, .sound_plaster = 250, .blemish_depth = 100, .gully_depth = 100});
}

static Season rainy_season() {
  Season season;
  for (int64_t i = 0; i < 20; i++) {
    int64_t x = 10 + 17 * i % 35;
    season.push_back({.facade_rain = x / 6, .roof_rain = x, .ground_damp = 15 * x, .dry_days = i < 19 ? 5 : 270});
  }
  return season;
}

static Season without_dry_days(Season season) {
  for (Storm &storm : season) storm.dry_days = 0;
  return season;
}

static Season without_rain(Season season) {
  for (Storm &storm : season) storm.facade_rain = storm.roof_rain = 0;
  return season;
}

struct Totals {
  int64_t loss = 0, exposed = 0;

  bool operator==(const Totals &) const = default;
};

static Totals totals_of(const Wall &wall) {
  Totals totals;
  for (const Surface &place : wall.surface()) {
    totals.loss += place.loss;
    totals.exposed += place.is_exposed;
  }
  return totals;
}

// Does a step on fresh copies of a wall, and returns the median of its times.
template <class Step>
static double time_on_copies(const Wall &wall, int copies, const Totals &expected, Step step) {
  std::vector<double> times;
  for (int i = 0; i < copies; i++) {
    Wall copy = wall;
    std::clock_t start = std::clock();
    step(copy);
    times.push_back(1000.0 * (std::clock() - start) / CLOCKS_PER_SEC);
    EXPECT(totals_of(copy) == expected);
  }
  std::sort(times.begin(), times.end());
  return times[copies / 2];
}

static double time_second_season(Wall wall, const Season &season, int copies, const Totals &expected) {
  wall.run_season(season);
  return time_on_copies(wall, copies, expected, [&](Wall &copy) { copy.run_season(season); });
}

static double time_repair(Wall wall, const Season &season, int copies) {
  wall.run_season(season);
  EXPECT(totals_of(wall).loss == 4'948'518);
  return time_on_copies(wall, copies, {.loss = 0, .exposed = 0}, [](Wall &copy) {
    EXPECT(copy.repair({.mix = 0, .plaster = 100'000'000, .scope = whole_wall(20)}) == 6'948'518);
  });
}

int main(int argument_count, char **arguments) {
  EXPECT(argument_count == 2);
  const std::map<std::string, double (*)()> cases{
      {"rain", [] { return time_second_season(new_wall(1000, 1000), rainy_season(), 1, {256'753'580, 607'860}); }},
      {"no-dry-days", [] { return time_second_season(new_wall(1000, 1000), without_dry_days(rainy_season()), 1, {256'451'440, 607'860}); }},
      {"damp-alone", [] { return time_second_season(new_wall(1000, 1000), without_rain(rainy_season()), 1, {200'000, 0}); }},
      {"house", [] { return time_second_season(new_wall(140, 84), rainy_season(), 25, {493'328, 149}); }},
      {"repair", [] { return time_repair(new_wall(400, 250), rainy_season(), 25); }},
  };
  std::printf("%f\n", cases.at(arguments[1])());
}
