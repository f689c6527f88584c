// Checks that each call, and each way of refusing one, reaches C++ intact.
#include <cstdio>
#include <cstdlib>

#include "earthwall.hpp"

using namespace earthwall;

#define EXPECT(condition) expect((condition), #condition, __LINE__)
#define EXPECT_REFUSED(call, words) EXPECT(thrown<std::invalid_argument>([&] { call; }).find(words) != std::string::npos)

static void expect(bool is_true, const char *condition, int line) {
  if (is_true) return;
  std::fprintf(stderr, "wall_test.cpp:%d: failed: %s\n", line, condition);
  std::exit(1);
}

// Returns the message, or "" if nothing was thrown.
template <class Error, class Call>
static std::string thrown(Call call) {
  try {
    call();
  } catch (const Error &error) {
    return error.what();
  }
  return "";
}

static const Materials materials{
    .brick = {.resistance = 50, .damp_fade = 300, .daily_drying = 100},
    .mixes = {{.resistance = 10, .damp_fade = 200, .daily_drying = 100}},
};
static const Rates rates{.turning_depth = 0, .saturating_water = 100, .damp_wear = 10};
static const Standards standards{.minimum_thickness = 15, .sound_plaster = 9, .blemish_depth = 2, .gully_depth = 3};

// Three places wide and two high, with 9 units of plaster over 20 of brick, and a spout in the middle.
static Survey small_survey() {
  Spout spout{.column = 1, .row = 0, .width = 1, .roof_area = 10, .spill_per_mille = 1000};
  return {.width = 3, .height = 2, .places = std::vector(6, masonry(20, 9, 0)), .spouts = {spout}};
}

// Takes 5 units off the plaster under the spout.
static const Storm roof_storm{.facade_rain = 0, .roof_rain = 5, .ground_damp = 0, .dry_days = 0};

static void reads_a_survey_back() {
  Survey survey = small_survey();
  survey.places[1] = opening();
  survey.places[2] = masonry(12, 0, 0);
  Wall wall(survey, materials, rates, standards);

  auto surface = wall.surface();
  EXPECT(surface.size() == 6 && surface[0].thickness == 29);
  EXPECT(surface[1].is_opening && surface[2].is_exposed && surface[2].brick == 12);
  EXPECT(wall.coats_at(0).at(0).thickness == 9 && wall.coats_at(2).empty());
  EXPECT_REFUSED(wall.coats_at(6), "there's no place 6");
  EXPECT_REFUSED(wall.coats_at(-1), "isn't a valid Size");
}

static void refuses_a_bad_survey() {
  Survey survey = small_survey();
  survey.places[5] = masonry(-1, 9, 0);
  EXPECT_REFUSED(Wall(survey, materials, rates, standards), "isn't a valid Thickness");
  survey.places[5] = masonry(20, 9, 1);
  EXPECT_REFUSED(Wall(survey, materials, rates, standards), "there's no mix 1");
  survey.places[5] = opening();
  survey.spouts.resize(10'001, survey.spouts[0]);
  EXPECT_REFUSED(Wall(survey, materials, rates, standards), "Spouts");
  survey = small_survey();
  survey.places.pop_back();
  EXPECT_REFUSED(Wall(survey, materials, rates, standards), "the map needs 6 places");
}

static void weathers_a_copy_apart() {
  Wall wall(small_survey(), materials, rates, standards), mended = wall;
  Spout spout = small_survey().spouts[0];
  spout.spill_per_mille = 200;
  mended.replace_spout(0, spout);
  wall.run_season({roof_storm});
  mended.run_season({roof_storm});
  EXPECT(wall.surface()[4].thickness == 24 && mended.surface()[4].thickness == 28);
  EXPECT(wall.surface()[4].damp == 300 && mended.surface()[4].damp == 0);
  EXPECT(wall.runoff_from(0) == std::vector<int64_t>({0, 4}));

  EXPECT_REFUSED(wall.replace_spout(1, spout), "there's no spout 1");
  spout.column = 3;
  EXPECT_REFUSED(wall.replace_spout(0, spout), "spout 0 misses the wall");
}

static void keeps_the_wall_after_a_bad_season() {
  Wall wall(small_survey(), materials, rates, standards);
  Storm impossible = roof_storm;
  impossible.roof_rain = -1;
  EXPECT_REFUSED(wall.run_season({roof_storm, impossible}), "isn't a valid Rain");
  EXPECT(wall.surface()[4].thickness == 29);
}

static void links_a_gully_to_its_spout() {
  Wall wall(small_survey(), materials, rates, standards);
  EXPECT(wall.gullies().empty());
  wall.run_season({roof_storm});
  Gully gully = wall.gullies().at(0);
  EXPECT(gully.places == std::vector<int64_t>({1, 4}) && gully.depth == 5);
  EXPECT(gully.sources.size() == 1 && name_of(gully.sources[0].source) == "spout 0");
  EXPECT(gully.sources[0].fraction == 1);
}

static void ranks_a_thin_place_first() {
  Survey survey = small_survey();
  survey.places[0] = masonry(5, 9, 0);
  Wall wall(survey, materials, rates, standards);
  wall.run_season({roof_storm});
  auto ranked = wall.priorities();
  EXPECT(ranked.size() == 3);
  EXPECT(ranked[0].place == 0 && ranked[0].defect == earthwall_Defect_too_thin && !ranked[0].source.is_some);
  EXPECT(ranked[1].defect == earthwall_Defect_blemish && name_of(ranked[1].source.value) == "spout 0");
}

static void repairs_within_the_stock() {
  Wall wall(small_survey(), materials, rates, standards);
  wall.run_season({roof_storm});
  EXPECT_REFUSED(wall.repair({.mix = 1, .plaster = 7, .scope = blemishes()}), "there's no mix 1");
  EXPECT_REFUSED(wall.repair({.mix = 0, .plaster = -7, .scope = blemishes()}), "isn't a valid Size");
  EXPECT(wall.repair({.mix = 0, .plaster = 7, .scope = thin_places()}) == 0);
  EXPECT(wall.repair({.mix = 0, .plaster = 7, .scope = exposed_brick()}) == 0);
  EXPECT(wall.repair({.mix = 0, .plaster = 7, .scope = blemishes()}) == 7);
  EXPECT(wall.repair({.mix = 0, .plaster = 99, .scope = whole_wall(2)}) == 3 + 6 * 2);
  EXPECT(wall.coats_at(1).size() == 3 && wall.coats_at(1).back().season == 1);
}

static bool is_memory_short = false;

static const earthwall_Allocator allocator{
    .allocate = [](size_t size) { return is_memory_short ? nullptr : std::malloc(size); },
    .allocate_zeros = [](size_t size) { return is_memory_short ? nullptr : std::calloc(size, 1); },
    .resize = [](void *block, size_t size) { return is_memory_short ? nullptr : std::realloc(block, size); },
    .release = std::free,
};

static void gives_up_a_wall_that_ran_out_of_memory() {
  Wall saved(small_survey(), materials, rates, standards), wall = saved;
  is_memory_short = true;
  EXPECT(!thrown<std::bad_alloc>([&] { wall.run_season({roof_storm}); }).empty());
  is_memory_short = false;
  EXPECT(thrown<std::logic_error>([&] { wall.surface(); }).starts_with("the wall was lost"));
  wall = saved;
  EXPECT(wall.surface()[4].thickness == 29);
}

int main() {
  earthwall_use_allocator(&allocator);
  reads_a_survey_back();
  refuses_a_bad_survey();
  weathers_a_copy_apart();
  keeps_the_wall_after_a_bad_season();
  links_a_gully_to_its_spout();
  ranks_a_thin_place_first();
  repairs_within_the_stock();
  gives_up_a_wall_that_ran_out_of_memory();
  std::puts("The C++ tests passed.");
}
