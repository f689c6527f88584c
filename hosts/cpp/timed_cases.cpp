// Runs the case that's named, and prints the processor time of its last step in milliseconds. Only
// slow/compare_speed.py judges that time. A fixed case checks its own answers. One that's named by a
// number is drawn from that seed, and also prints a digest of its answers.
#include <algorithm>
#include <bit>
#include <cstdio>
#include <ctime>
#include <map>
#include <random>
#include <string>

#include "earthwall.hpp"
#include "expect.hpp"

using namespace earthwall;

static const Standards standards{.minimum_thickness = 3900, .sound_plaster = 250, .blemish_depth = 100, .gully_depth = 100};

static std::vector<Spout> spouts_for(int64_t width) {
  std::vector<Spout> spouts;
  for (int64_t k = 0; k < width / 100; k++) {
    spouts.push_back({.column = 100 * k + 5, .row = 10, .width = 3, .roof_area = 4000, .spill_per_mille = 50});
  }
  return spouts;
}

static Wall new_wall(int64_t width, int64_t height) {
  Survey survey{.width = width, .height = height, .places = std::vector(width * height, masonry(4000, 270, 0)), .spouts = spouts_for(width)};
  Materials materials{.brick = {.resistance = 900, .damp_fade = 70, .daily_drying = 60},
                      .mixes = {{.resistance = 260, .damp_fade = 55, .daily_drying = 50},
                                {.resistance = 700, .damp_fade = 40, .daily_drying = 30}}};
  return Wall(survey, materials, {.turning_depth = 5, .saturating_water = 1500, .damp_wear = 220}, standards);
}

static Season rainy_season() {
  Season season;
  for (int64_t i = 0; i < 20; i++) {
    int64_t x = 10 + 17 * i % 35;
    season.push_back({.facade_rain = x / 6, .roof_rain = x, .ground_damp = 15 * x, .dry_days = i < 19 ? 5 : 270});
  }
  return season;
}

static Season without_dry_days(Season season) {
  for (Storm &storm : season) storm.dry_days = 0;
  return season;
}

static Season without_rain(Season season) {
  for (Storm &storm : season) storm.facade_rain = storm.roof_rain = 0;
  return season;
}

struct Totals {
  int64_t loss = 0, exposed = 0;

  bool operator==(const Totals &) const = default;
};

static Totals totals_of(const Wall &wall) {
  Totals totals;
  for (const Surface &place : wall.surface()) {
    totals.loss += place.loss;
    totals.exposed += place.is_exposed;
  }
  return totals;
}

template <class Step>
static double time_of(Step step) {
  std::clock_t start = std::clock();
  step();
  return 1000.0 * (std::clock() - start) / CLOCKS_PER_SEC;
}

// Does a step on fresh copies of a wall, and returns the median of its times.
template <class Step>
static double time_on_copies(const Wall &wall, int copies, const Totals &expected, Step step) {
  std::vector<double> times;
  for (int i = 0; i < copies; i++) {
    Wall copy = wall;
    times.push_back(time_of([&] { step(copy); }));
    EXPECT(totals_of(copy) == expected);
  }
  std::sort(times.begin(), times.end());
  return times[copies / 2];
}

static double time_second_season(Wall wall, const Season &season, int copies, const Totals &expected) {
  wall.run_season(season);
  return time_on_copies(wall, copies, expected, [&](Wall &copy) { copy.run_season(season); });
}

static double time_repair(Wall wall, const Season &season, int copies) {
  wall.run_season(season);
  EXPECT(totals_of(wall).loss == 4'948'518);
  return time_on_copies(wall, copies, {.loss = 0, .exposed = 0}, [](Wall &copy) {
    EXPECT(copy.repair({.mix = 0, .plaster = 100'000'000, .scope = whole_wall(20)}) == 6'948'518);
  });
}

static uint64_t digest_of(const Wall &wall) {
  uint64_t digest = 0;
  auto add = [&](auto... numbers) { ((digest = digest * 1'000'003 + uint64_t(numbers)), ...); };
  for (const Surface &place : wall.surface()) add(place.thickness, place.brick, place.loss, place.damp);
  for (const Priority &priority : wall.priorities()) add(priority.place);
  for (const Gully &gully : wall.gullies()) {
    for (const Share &share : gully.sources) add(share.source.kind, std::bit_cast<uint64_t>(share.fraction));
  }
  return digest;
}

// The fixed cases are smooth, have one coat, and are only damp at the foot. These may be rough, have
// openings and many coats, and be damp all over, so that speed there isn't bought at their cost.
static void run_drawn(uint64_t seed) {
  std::mt19937_64 random(seed);
  auto below = [&](int64_t limit) { return int64_t(random() % limit); };
  auto one_of = [&](std::vector<int64_t> choices) { return choices[below(choices.size())]; };

  int64_t roughness = one_of({1, 300}), openings_per_mille = one_of({0, 50}), damp_fade = one_of({1, 60});
  Survey survey{.width = 600, .height = 500, .places = {}, .spouts = spouts_for(600)};
  for (int64_t at = 0; at < survey.width * survey.height; at++) {
    survey.places.push_back(below(1000) < openings_per_mille ? opening() : masonry(4000, 300 - below(roughness), 0));
  }
  auto material = [&] { return Material{.resistance = 100 + below(900), .damp_fade = damp_fade, .daily_drying = 10 + below(90)}; };
  Materials materials{.brick = material(), .mixes = {material(), material()}};
  Wall wall(survey, materials, {.turning_depth = below(10), .saturating_water = 1500, .damp_wear = below(1000)}, standards);

  for (int64_t coats = one_of({0, 4}); coats > 0; coats--) {
    wall.repair({.mix = coats % 2, .plaster = 1'000'000'000, .scope = whole_wall(2)});
  }
  Season season = std::vector{rainy_season(), without_dry_days(rainy_season()), without_rain(rainy_season())}[seed % 3];
  wall.run_season(season);
  double time = time_of([&] { wall.run_season(season); });
  std::printf("%f %s\n", time, std::to_string(digest_of(wall)).c_str());
}

int main(int argument_count, char **arguments) {
  EXPECT(argument_count == 2);
  const std::map<std::string, double (*)()> cases{
      {"rain", [] { return time_second_season(new_wall(1000, 1000), rainy_season(), 1, {256'753'580, 607'860}); }},
      {"no-dry-days", [] { return time_second_season(new_wall(1000, 1000), without_dry_days(rainy_season()), 1, {256'451'440, 607'860}); }},
      {"damp-alone", [] { return time_second_season(new_wall(1000, 1000), without_rain(rainy_season()), 1, {200'000, 0}); }},
      {"house", [] { return time_second_season(new_wall(140, 84), rainy_season(), 25, {493'328, 149}); }},
      {"repair", [] { return time_repair(new_wall(400, 250), rainy_season(), 25); }},
  };
  if (cases.contains(arguments[1])) {
    std::printf("%f\n", cases.at(arguments[1])());
  } else {
    run_drawn(std::stoull(arguments[1]));
  }
}
