// Checks that each call, and each way of refusing one, reaches C++ intact.
#include <cstdio>
#include <cstdlib>
#include <future>
#include <tuple>

#include "earthwall.hpp"
#include "expect.hpp"
#include "samples.hpp"

using namespace earthwall;
using namespace samples;

#define EXPECT_REFUSED(call, words) EXPECT(thrown<std::invalid_argument>([&] { call; }).find(words) != std::string::npos)

// Returns the message, or "" if nothing was thrown.
template <class Error, class Call>
static std::string thrown(Call call) {
  try {
    call();
  } catch (const Error &error) {
    return error.what();
  }
  return "";
}

static auto state_of(const Wall &wall) {
  std::vector<std::tuple<int64_t, int64_t, int64_t>> state;
  for (const Surface &place : wall.surface()) state.emplace_back(place.thickness, place.loss, place.damp);
  return state;
}

static bool reports(const JobReport &report, int64_t used, int64_t outside, std::vector<std::pair<int64_t, int64_t>> coats) {
  std::vector<std::pair<int64_t, int64_t>> patches;
  for (const Patch &patch : report.patches) patches.emplace_back(patch.place, patch.thickness);
  return report.used == used && report.outside == outside && patches == coats;
}

static void reads_a_survey_back() {
  Survey survey = small_survey();
  survey.places[1] = opening();
  survey.places[2] = masonry(12, 0, 0);
  Wall wall(survey, materials, rates, standards);

  auto surface = wall.surface();
  EXPECT(surface.size() == 6 && surface[0].thickness == 29);
  EXPECT(surface[1].is_opening && surface[2].is_exposed && surface[2].brick == 12);
  EXPECT(wall.coats_at(0).at(0).thickness == 9 && wall.coats_at(2).empty());
  EXPECT_REFUSED(wall.coats_at(6), "there's no place 6");
  EXPECT_REFUSED(wall.coats_at(-1), "isn't a valid Size");
  EXPECT_REFUSED(wall.runoff_from(6), "there's no place 6");
}

static void refuses_a_bad_survey() {
  Survey survey = small_survey();
  survey.places[5] = masonry(-1, 9, 0);
  EXPECT_REFUSED(Wall(survey, materials, rates, standards), "isn't a valid Thickness");
  survey.places[5] = masonry(20, 9, 1);
  EXPECT_REFUSED(Wall(survey, materials, rates, standards), "there's no mix 1");
  survey.places[5] = opening();
  survey.spouts.resize(10'001, survey.spouts[0]);
  EXPECT_REFUSED(Wall(survey, materials, rates, standards), "Spouts");
  survey = small_survey();
  survey.places.pop_back();
  EXPECT_REFUSED(Wall(survey, materials, rates, standards), "the map needs 6 places");
}

static void weathers_a_copy_apart() {
  Wall wall(small_survey(), materials, rates, standards), mended = wall;
  Spout spout = small_survey().spouts[0];
  spout.spill_per_mille = 200;
  mended.replace_spout(0, spout);
  wall.run_season({roof_storm});
  mended.run_season({roof_storm});
  EXPECT(wall.surface()[4].thickness == 24 && mended.surface()[4].thickness == 28);
  EXPECT(wall.surface()[4].damp == 300 && mended.surface()[4].damp == 0);
  EXPECT(wall.runoff_from(0) == std::vector<int64_t>({0, 4}));

  EXPECT_REFUSED(wall.replace_spout(1, spout), "there's no spout 1");
  spout.column = 3;
  EXPECT_REFUSED(wall.replace_spout(0, spout), "spout 0 misses the wall");
}

static void keeps_the_wall_after_a_bad_season() {
  Wall wall(small_survey(), materials, rates, standards);
  Storm impossible = roof_storm;
  impossible.roof_rain = -1;
  EXPECT_REFUSED(wall.run_season({roof_storm, impossible}), "isn't a valid Rain");
  EXPECT(wall.surface()[4].thickness == 29);
}

static void keeps_the_wall_after_an_unknown_scope() {
  Wall wall(small_survey(), materials, rates, standards);
  Job job{.mix = 0, .plaster = 7, .scope = blemishes()};
  job.scope.kind = 4;
  EXPECT(!thrown<std::exception>([&] { wall.repair(job); }).empty());
  EXPECT(thrown<std::exception>([&] { wall.surface(); }).empty());
  EXPECT_REFUSED(wall.repair(job), "kind");
}

// Makes a call with each value of each byte of its argument. It has to work or be refused, and a
// refusal has to change nothing.
template <class Argument, class Call>
static void try_damaged(Argument argument, Call call) {
  Wall worn(small_survey(), materials, rates, standards);
  worn.run_season({roof_storm});
  int refusals = 0;
  for (size_t at = 0; at < sizeof argument; at++) {
    for (int byte = 0; byte < 256; byte++) {
      Argument damaged = argument;
      reinterpret_cast<unsigned char *>(&damaged)[at] = byte;
      Wall wall = worn;
      try {
        call(wall, damaged);
      } catch (const std::exception &error) {
        EXPECT(dynamic_cast<const std::invalid_argument *>(&error));
        EXPECT(state_of(wall) == state_of(worn));
        refusals++;
      }
    }
  }
  EXPECT(refusals > 0);
}

static void follow_after_a_good_year(Wall &wall, const Year &year, const Storm &storm) {
  wall.follow({{{}, {{patching, whole_facade()}}}, year}, {{roof_storm}, {roof_storm, storm}});
}

static void refuses_any_bad_argument() {
  try_damaged(Job{.mix = 0, .plaster = 99, .scope = whole_wall(2)}, [](Wall &wall, Job job) { wall.repair(job); });
  try_damaged(patching, [](Wall &wall, Job job) { wall.do_round({{patching, in_gullies()}, {job, whole_facade()}}); });
  try_damaged(int64_t(0), [](Wall &wall, int64_t place) { wall.do_round({{patching, at_places({1, place})}}); });
  try_damaged(whole_facade().kind, [](Wall &wall, auto kind) { wall.do_round({{patching, {kind, {1}}}}); });
  try_damaged(roof_storm, [](Wall &wall, Storm storm) { wall.run_season({roof_storm, storm}); });
  try_damaged(small_survey().spouts[0], [](Wall &wall, Spout spout) { wall.replace_spout(0, spout); });
  try_damaged(int64_t(0), [](Wall &wall, int64_t index) { wall.replace_spout(index, small_survey().spouts[0]); });
  try_damaged(patching, [](Wall &wall, Job job) { follow_after_a_good_year(wall, {{}, {{job, in_gullies()}}}, roof_storm); });
  try_damaged(roof_storm, [](Wall &wall, Storm storm) { follow_after_a_good_year(wall, {}, storm); });
  try_damaged(SpoutChange{0, small_survey().spouts[0]},
              [](Wall &wall, SpoutChange change) { follow_after_a_good_year(wall, {{change}, {}}, roof_storm); });
  try_damaged(int64_t(0), [](Wall &wall, int64_t place) {
    follow_after_a_good_year(wall, {{}, {{patching, at_places({1, place})}}}, roof_storm);
  });
  try_damaged(patching, [](Wall &wall, Job job) { wall.compare({{{}}, {{{}, {{job, at_places({1})}}}}}, {{roof_storm}}); });
  try_damaged(roof_storm, [](Wall &wall, Storm storm) { wall.compare({{{}, {}}}, {{roof_storm}, {roof_storm, storm}}); });
  try_damaged(int64_t(0), [](Wall &wall, int64_t place) { wall.coats_at(place); });
  try_damaged(int64_t(0), [](Wall &wall, int64_t place) { wall.runoff_from(place); });
  try_damaged(rates, [](Wall &wall, Rates given) { wall = Wall(small_survey(), materials, given, standards); });
  try_damaged(standards, [](Wall &wall, Standards given) { wall = Wall(small_survey(), materials, rates, given); });
  try_damaged(materials.brick, [](Wall &wall, Material mix) { wall = Wall(small_survey(), {mix, {mix}}, rates, standards); });
  try_damaged(masonry(20, 9, 0), [](Wall &wall, Surveyed place) { wall = Wall({1, 1, {place}, {}}, materials, rates, standards); });
}

static void links_a_gully_to_its_spout() {
  Wall wall(small_survey(), materials, rates, standards);
  EXPECT(wall.gullies().empty());
  wall.run_season({roof_storm});
  Gully gully = wall.gullies().at(0);
  EXPECT(gully.places == std::vector<int64_t>({1, 4}) && gully.depth == 5);
  EXPECT(gully.sources.size() == 1 && name_of(gully.sources[0].source) == "spout 0");
  EXPECT(gully.sources[0].fraction == 1);

  // The channel now gathers the rain from both sides, and loses 3 units more to it than they do.
  wall.run_season({{.facade_rain = 10, .roof_rain = 0, .ground_damp = 0, .dry_days = 0}});
  auto sources = wall.gullies().at(0).sources;
  EXPECT(sources.size() == 2 && name_of(sources[0].source) == "spout 0" && name_of(sources[1].source) == "rain");
  EXPECT(sources[0].fraction == 10.0 / 13 && sources[1].fraction == 3.0 / 13);
}

static void names_each_source() {
  Survey survey{.width = 1, .height = 1, .places = {masonry(20, 9, 0)}, .spouts = {}};
  Wall rained_on(survey, materials, rates, standards), dampened = rained_on;
  rained_on.run_season({{.facade_rain = 30, .roof_rain = 0, .ground_damp = 0, .dry_days = 0}});
  dampened.run_season({{.facade_rain = 0, .roof_rain = 0, .ground_damp = 1000, .dry_days = 9}});
  EXPECT(name_of(rained_on.priorities().at(0).source.value) == "rain");
  EXPECT(name_of(dampened.priorities().at(0).source.value) == "rising damp");

  survey.spouts.assign(2, {.column = 0, .row = 0, .width = 1, .roof_area = 10, .spill_per_mille = 1000});
  survey.spouts[0].spill_per_mille = 0;
  Wall fed(survey, materials, {.turning_depth = 0, .saturating_water = 10, .damp_wear = 10}, standards);
  fed.run_season({{.facade_rain = 0, .roof_rain = 1, .ground_damp = 0, .dry_days = 9}});
  EXPECT(name_of(fed.priorities().at(0).source.value) == "damp from spout 1");
}

// Every third column has a spout, and each spout cuts a gully one unit deeper than the last.
static void returns_long_lists_whole() {
  constexpr int64_t spouts = 150, width = 3 * spouts, height = 120;
  Survey survey{.width = width, .height = height, .places = std::vector(width * height, masonry(20, 900, 0)), .spouts = {}};
  for (int64_t index = 0; index < spouts; index++) {
    survey.spouts.push_back({.column = 3 * index, .row = 0, .width = 1, .roof_area = 100 + index, .spill_per_mille = 1000});
  }
  Wall wall(survey, materials, rates, standards);
  wall.run_season({{.facade_rain = 10, .roof_rain = 10, .ground_damp = 0, .dry_days = 0}});

  auto gullies = wall.gullies();
  EXPECT(gullies.size() == spouts);
  for (int64_t index = 0; index < spouts; index++) {
    const Gully &gully = gullies[spouts - 1 - index];
    std::vector<int64_t> column;
    for (int64_t row = 0; row < height; row++) column.push_back(row * width + 3 * index);
    EXPECT(gully.depth == 100 + index && gully.places == column && wall.runoff_from(column[0]) == column);

    // The rain wore every column alike.
    EXPECT(gully.sources.size() == 1 && gully.sources[0].fraction == 1);
    EXPECT(name_of(gully.sources[0].source) == "spout " + std::to_string(index));
  }

  // The rain only takes one unit off the top row, which isn't a blemish.
  EXPECT(wall.surface().size() == width * height);
  EXPECT(wall.priorities().size() == width * (height - 1) + spouts);
}

static void returns_every_source_of_a_gully() {
  Survey survey = small_survey();
  survey.places.assign(6, masonry(20, 900, 0));
  survey.spouts.resize(100, survey.spouts[0]);
  Wall wall(survey, materials, rates, standards);
  wall.run_season({roof_storm});
  auto sources = wall.gullies().at(0).sources;
  EXPECT(sources.size() == 100);
  for (int64_t index = 0; index < 100; index++) {
    EXPECT(sources[index].source.spout == index && sources[index].fraction == 0.01);
  }
}

static void runs_every_storm_in_order() {
  Survey survey = small_survey();
  survey.places.assign(6, masonry(20, 900, 0));
  std::vector<Storm> storms(100, roof_storm);
  storms.back().dry_days = 1;
  Wall wall(survey, materials, rates, standards);
  wall.run_season(storms);
  EXPECT(wall.surface()[1].loss == 500 && wall.surface()[4].damp == 200);
}

static void keeps_each_coats_mix_and_date() {
  Materials many = materials;
  many.mixes.resize(100, materials.mixes[0]);
  Wall wall({.width = 1, .height = 1, .places = {masonry(20, 9, 99)}, .spouts = {}}, many, rates, standards);
  for (int64_t year = 1; year < 100; year++) {
    wall.run_season({});
    wall = Wall(wall);
    EXPECT(wall.repair({.mix = 99 - year, .plaster = 999, .scope = whole_wall(9 + year)}) == 9 + year);
  }

  auto coats = wall.coats_at(0);
  EXPECT(coats.size() == 100);
  for (int64_t year = 0; year < 100; year++) {
    EXPECT(coats[year].mix == 99 - year && coats[year].thickness == 9 + year && coats[year].season == year);
  }
}

static void replaces_the_spout_that_is_named() {
  Survey survey = small_survey();
  survey.spouts.resize(3, survey.spouts[0]);
  Wall wall(survey, materials, rates, standards);
  Spout moved = survey.spouts[0];
  moved.column = 0;
  wall.replace_spout(2, moved);
  wall.run_season({roof_storm});
  EXPECT(wall.priorities().back().place == 0 && name_of(wall.priorities().back().source.value) == "spout 2");
}

static void ranks_a_thin_place_first() {
  Survey survey = small_survey();
  survey.places[0] = masonry(5, 9, 0);
  Wall wall(survey, materials, rates, standards);
  wall.run_season({roof_storm});
  auto ranked = wall.priorities();
  EXPECT(ranked.size() == 3);
  EXPECT(ranked[0].place == 0 && ranked[0].defect == earthwall_Defect_too_thin && !ranked[0].source.is_some);
  EXPECT(ranked[1].defect == earthwall_Defect_blemish && name_of(ranked[1].source.value) == "spout 0");
}

static void repairs_within_the_stock() {
  Wall wall(small_survey(), materials, rates, standards);
  wall.run_season({roof_storm});
  EXPECT_REFUSED(wall.repair({.mix = 1, .plaster = 7, .scope = blemishes()}), "there's no mix 1");
  EXPECT_REFUSED(wall.repair({.mix = 0, .plaster = -7, .scope = blemishes()}), "isn't a valid Size");
  EXPECT(wall.repair({.mix = 0, .plaster = 7, .scope = thin_places()}) == 0);
  EXPECT(wall.repair({.mix = 0, .plaster = 7, .scope = exposed_brick()}) == 0);
  EXPECT(wall.repair({.mix = 0, .plaster = 7, .scope = blemishes()}) == 7);
  EXPECT(wall.repair({.mix = 0, .plaster = 99, .scope = whole_wall(2)}) == 3 + 6 * 2);
  EXPECT(wall.coats_at(1).size() == 3 && wall.coats_at(1).back().season == 1);
}

// The places are too thin, bare, blemished and slightly worn. They need 10, 9, 4 and 1 units.
static void repairs_a_copy_as_far_as_each_scope() {
  std::vector places{masonry(5, 0, 0), masonry(20, 0, 0), masonry(20, 5, 0), masonry(20, 8, 0)};
  Wall surveyed({.width = 4, .height = 1, .places = places, .spouts = {}}, materials, rates, standards);
  auto used_by = [&](Scope scope) { return Wall(surveyed).repair({.mix = 0, .plaster = 99, .scope = scope}); };
  EXPECT(used_by(thin_places()) == 10 && used_by(exposed_brick()) == 19);
  EXPECT(used_by(blemishes()) == 23 && used_by(whole_wall(0)) == 24);
}

static void aims_each_job_of_a_round() {
  auto listed = neglected_wall().do_round({{{.mix = 1, .plaster = 50, .scope = blemishes()}, at_places({1, 2})},
                                           {{.mix = 0, .plaster = 6, .scope = thin_places()}, at_places({3})}});
  EXPECT(listed.size() == 2 && reports(listed[0], 32, 4, {{1, 8}, {2, 20}, {3, 4}}) && reports(listed[1], 6, 0, {{3, 6}}));

  auto wide = neglected_wall().do_round({{{.mix = 1, .plaster = 35, .scope = blemishes()}, in_gullies()},
                                         {{.mix = 0, .plaster = 100, .scope = whole_wall(3)}, whole_facade()}});
  EXPECT(reports(wide.at(0), 35, 0, {{2, 15}, {3, 20}}));
  EXPECT(reports(wide.at(1), 30, 0, {{0, 3}, {1, 11}, {2, 8}, {3, 3}, {4, 5}}));

  Wall wall = neglected_wall();
  EXPECT_REFUSED(wall.do_round({{patching, whole_facade()}, {patching, at_places({6})}}), "there's no place 6");
  EXPECT_REFUSED(wall.do_round({{patching, whole_facade()}, {patching, at_places({-1})}}), "isn't a valid Size");
  EXPECT(wall.do_round({}).empty() && state_of(wall) == state_of(neglected_wall()));
  EXPECT(reports(wall.do_round({{patching, at_places({})}}).at(0), 10, 10, {{3, 10}}));
}

static void follows_a_plan() {
  Wall wall = neglected_wall();
  Plan unknown_mix = patch_then_block;
  unknown_mix[1].round[0].job.mix = 2;
  EXPECT_REFUSED(wall.follow(unknown_mix, two_seasons), "there's no mix 2");
  EXPECT_REFUSED(wall.follow({{}}, two_seasons), "a plan needs 2 years");
  EXPECT(wall.follow({}, {}).empty());

  EXPECT(wall.follow(patch_then_block, two_seasons) == std::vector<YearRecord>({{{48}, 1, 1, 1, 1}, {{21}, 0, 0, 0, 0}}));
  EXPECT(wall.surface()[1].brick == 99 && wall.coats_at(1).at(0).season == 1);
  EXPECT(neglected_wall().follow({{}, {}}, two_seasons) == std::vector<YearRecord>({{{}, 2, 3, 1, 11}, {{}, 2, 3, 3, 14}}));
}

static void compares_plans() {
  const Wall wall = neglected_wall();
  auto plans = six_plans();
  std::vector<int64_t> order;
  for (const Outcome &outcome : wall.compare(plans, two_seasons)) {
    order.push_back(outcome.plan);
    EXPECT(outcome.record == Wall(wall).follow(plans.at(outcome.plan), two_seasons));
  }
  EXPECT(order == std::vector<int64_t>({4, 3, 5, 2, 1, 0}));
  EXPECT(wall.compare({}, two_seasons).empty());
  EXPECT_REFUSED(wall.compare({patch_then_block, Plan(1)}, two_seasons), "a plan needs 2 years");
  EXPECT(state_of(wall) == state_of(neglected_wall()));
}

static void limits_a_coat_wherever_there_is_a_job() {
  EXPECT(hollowed_wall().repair(limited(10)) == 28);
  EXPECT(hollowed_wall().repair(limited(0)) == 44 && hollowed_wall().repair(limited(10'000'000)) == 44);

  auto round = hollowed_wall().do_round({{limited(6), in_gullies()}, {limited(12), whole_facade()}});
  EXPECT(reports(round.at(0), 12, 0, {{2, 6}, {3, 6}}) && reports(round.at(1), 30, 0, {{1, 8}, {2, 12}, {3, 10}}));

  auto record = hollowed_wall().follow({limited_year(10), limited_year(10)}, {{}, {}});
  EXPECT(record == std::vector<YearRecord>({{{28}, 0, 0, 0, 0}, {{16}, 0, 0, 0, 0}}));

  auto outcomes = hollowed_wall().compare({{limited_year(10)}, {limited_year(0)}, {limited_year(15)}}, {two_seasons[0]});
  EXPECT(outcomes == std::vector<Outcome>({{2, {{{38}, 0, 0, 0, 0}}}, {1, {{{44}, 0, 0, 0, 0}}}, {0, {{{28}, 0, 1, 0, 0}}}}));
}

static void has_no_coat_limit_unless_given_one() {
  Job assigned;
  assigned.mix = 0;
  assigned.plaster = 100;
  assigned.scope = blemishes();
  for (const Job &job : {assigned, patching, Job{0, 100, blemishes()}}) EXPECT(hollowed_wall().repair(job) == 44);
}

static void refuses_a_coat_limit_out_of_range() {
  Wall wall = hollowed_wall();
  for (int64_t bad : {-1, 10'000'001}) {
    EXPECT_REFUSED(wall.repair(limited(bad)), "isn't a valid Thickness");
    EXPECT_REFUSED(wall.do_round({{limited(10), whole_facade()}, {limited(bad), whole_facade()}}), "isn't a valid Thickness");
    EXPECT_REFUSED(wall.follow({limited_year(10), limited_year(bad)}, two_seasons), "isn't a valid Thickness");
    EXPECT_REFUSED(wall.compare({{limited_year(10)}, {limited_year(bad)}}, {{}}), "isn't a valid Thickness");
  }
  EXPECT(state_of(wall) == state_of(hollowed_wall()));
}

static void compares_plans_on_several_threads() {
  const Wall wall = neglected_wall();
  const auto plans = six_plans();
  const auto alone = wall.compare(plans, two_seasons);
  auto keeps_agreeing = [&] {
    for (int repeat = 0; repeat < 2000; repeat++) {
      if (wall.compare(plans, two_seasons) != alone) return false;
    }
    return true;
  };
  std::vector<std::future<bool>> threads;
  for (int thread = 0; thread < 4; thread++) threads.push_back(std::async(std::launch::async, keeps_agreeing));
  for (auto &thread : threads) EXPECT(thread.get());
}

// Weathers and repairs a copy of the wall for many years, and returns all that it read along the way.
// Each year it also reads the original, and has a call refused.
static std::vector<int64_t> readings_from_a_copy(const Wall &surveyed, int64_t plaster) {
  Wall wall = surveyed;
  std::vector<int64_t> readings;
  for (int year = 0; year < 2000; year++) {
    wall.run_season({roof_storm});
    readings.push_back(wall.repair({.mix = 0, .plaster = plaster, .scope = blemishes()}));
    readings.push_back(wall.surface()[4].thickness);
    readings.push_back(wall.gullies().size());
    EXPECT(Wall(surveyed).priorities().empty() && surveyed.coats_at(4).at(0).thickness == 9);
    EXPECT_REFUSED(wall.coats_at(-1), "isn't a valid Size");
  }
  return readings;
}

static void changes_copies_on_several_threads() {
  const Wall surveyed(small_survey(), materials, rates, standards);
  std::vector<std::future<std::vector<int64_t>>> threads;
  for (int64_t thread = 0; thread < 4; thread++) {
    threads.push_back(std::async(std::launch::async, readings_from_a_copy, std::cref(surveyed), thread * 4));
  }
  for (int64_t thread = 0; thread < 4; thread++) EXPECT(threads[thread].get() == readings_from_a_copy(surveyed, thread * 4));
}

static bool is_memory_short = false;

static const earthwall_Allocator allocator{
    .allocate = [](size_t size) { return is_memory_short ? nullptr : std::malloc(size); },
    .allocate_zeros = [](size_t size) { return is_memory_short ? nullptr : std::calloc(size, 1); },
    .resize = [](void *block, size_t size) { return is_memory_short ? nullptr : std::realloc(block, size); },
    .release = std::free,
};

static void gives_up_a_wall_that_ran_out_of_memory() {
  Wall saved(small_survey(), materials, rates, standards), wall = saved;
  is_memory_short = true;
  EXPECT(!thrown<std::bad_alloc>([&] { wall.run_season({roof_storm}); }).empty());
  is_memory_short = false;
  EXPECT(thrown<std::logic_error>([&] { wall.surface(); }).starts_with("the wall was lost"));
  EXPECT(thrown<std::logic_error>([&] { wall.run_season({}); }).starts_with("the wall was lost"));
  EXPECT(thrown<std::logic_error>([&] { saved = wall; }).starts_with("the wall was lost"));
  wall = saved;
  EXPECT(wall.surface()[4].thickness == 29);
}

static void keeps_a_wall_whose_comparison_ran_out_of_memory() {
  const Wall wall = neglected_wall();
  is_memory_short = true;
  EXPECT(!thrown<std::bad_alloc>([&] { wall.compare(six_plans(), two_seasons); }).empty());
  is_memory_short = false;
  EXPECT(wall.compare(six_plans(), two_seasons).at(0).plan == 4);
}

int main() {
  earthwall_use_allocator(&allocator);
  reads_a_survey_back();
  refuses_a_bad_survey();
  weathers_a_copy_apart();
  keeps_the_wall_after_a_bad_season();
  refuses_any_bad_argument();
  keeps_the_wall_after_an_unknown_scope();
  links_a_gully_to_its_spout();
  names_each_source();
  returns_long_lists_whole();
  returns_every_source_of_a_gully();
  runs_every_storm_in_order();
  keeps_each_coats_mix_and_date();
  replaces_the_spout_that_is_named();
  ranks_a_thin_place_first();
  repairs_within_the_stock();
  repairs_a_copy_as_far_as_each_scope();
  aims_each_job_of_a_round();
  follows_a_plan();
  compares_plans();
  limits_a_coat_wherever_there_is_a_job();
  has_no_coat_limit_unless_given_one();
  refuses_a_coat_limit_out_of_range();
  compares_plans_on_several_threads();
  changes_copies_on_several_threads();
  gives_up_a_wall_that_ran_out_of_memory();
  keeps_a_wall_whose_comparison_ran_out_of_memory();
  std::puts("The C++ tests passed.");
}
