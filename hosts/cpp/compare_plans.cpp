// Compares five maintenance plans on one facade for eight years, and prints each one year by year,
// best first. Given a file's name, it also draws how they end there, as an SVG. The wall and the
// rates are invented.
//
// A place is 5 cm square, a thickness is in tenths of a millimetre, and rain is in millimetres.
#include <algorithm>
#include <cmath>
#include <cstdio>
#include <fstream>
#include <numeric>
#include <random>
#include <sstream>

#include "earthwall.hpp"

using namespace earthwall;

constexpr int width = 140, height = 84, years = 8;

// A unit of plaster covers 25 square centimetres to a tenth of a millimetre.
constexpr int64_t units_per_litre = 4000;

enum Mix { mud, shea_butter };

const Materials materials{
    .brick = {.resistance = 900, .damp_fade = 70, .daily_drying = 60},
    .mixes = {{.resistance = 260, .damp_fade = 55, .daily_drying = 50},
              {.resistance = 700, .damp_fade = 40, .daily_drying = 30}},
};
const Rates rates{.turning_depth = 5, .saturating_water = 1500, .damp_wear = 220};
const Standards standards{.minimum_thickness = 3900, .sound_plaster = 250, .blemish_depth = 100, .gully_depth = 100};

// A house front with pinnacles, a door, two windows and three spouts, of which one is broken.
Survey survey_house() {
  std::mt19937 random(1);
  Survey survey{.width = width, .height = height, .places = {}, .spouts = {}};
  for (int row = 0; row < height; row++) {
    for (int column = 0; column < width; column++) {
      bool is_sky = row < 9 && std::abs(column % 20 * 2 - 19) > row;
      bool is_door = row >= 46 && column >= 61 && column < 79;
      bool is_window = row >= 30 && row < 42 && ((column >= 30 && column < 40) || (column >= 100 && column < 110));
      // Hand-laid plaster undulates, and that's what first gathers the rain into rills.
      int64_t plaster = 270 + std::lround(10 * std::sin(column * 0.45 + std::sin(row * 0.2))) + random() % 10;
      survey.places.push_back(is_sky || is_door || is_window ? opening() : masonry(4000, plaster, mud));
    }
  }

  survey.spouts = {
      {.column = 18, .row = 16, .width = 3, .roof_area = 4000, .spill_per_mille = 20},
      {.column = 88, .row = 16, .width = 3, .roof_area = 4000, .spill_per_mille = 8},
      {.column = 119, .row = 16, .width = 4, .roof_area = 4000, .spill_per_mille = 90},
  };
  return survey;
}

// Twenty storms, and then the dry season. Every plan gets the same weather.
Season season_of(int year) {
  std::mt19937 random(year);
  Season storms;
  for (int index = 0; index < 20; index++) {
    int64_t rain = 10 + random() % 35;
    storms.push_back({.facade_rain = rain / 6, .roof_rain = rain, .ground_damp = rain * 15, .dry_days = 5});
  }
  storms.back().dry_days = 270;
  return storms;
}

struct Proposal {
  const char *name;
  Round yearly_round;
  bool mends_spouts;
};

AimedJob job(Mix mix, int64_t litres, Scope scope, Area area = whole_facade()) {
  return {.job = {.mix = mix, .plaster = litres * units_per_litre, .scope = scope}, .area = area};
}

const Proposal proposals[] = {
    {"No upkeep", {}, false},
    {"Patch with mud", {job(mud, 40, blemishes())}, false},
    {"Mend spouts, patch with shea", {job(shea_butter, 40, blemishes())}, true},
    {"Replaster with mud", {job(mud, 300, whole_wall(20))}, false},
    {"Shea in the gullies, mud elsewhere", {job(shea_butter, 30, blemishes(), in_gullies()), job(mud, 10, blemishes())}, false},
};

// The masons work just before each year's rains, and mend any spouts in the first year.
Plan plan_for(const Proposal &proposal, const Survey &survey) {
  Plan plan(years, {.spout_changes = {}, .round = proposal.yearly_round});
  for (size_t index = 0; proposal.mends_spouts && index < survey.spouts.size(); index++) {
    Spout mended = survey.spouts[index];
    mended.spill_per_mille = 2;
    plan[0].spout_changes.push_back({.index = int64_t(index), .spout = mended});
  }
  return plan;
}

double litres_of(int64_t units) { return double(units) / units_per_litre; }

void print_row(const std::string &label, int64_t too_thin, int64_t exposed, int64_t used, int64_t brick_lost, int64_t shortfall) {
  std::printf("  %4s %9ld %8ld %15.1f %18.1f %17.1f\n", label.c_str(), long(too_thin), long(exposed), litres_of(used),
              litres_of(brick_lost), litres_of(shortfall));
}

void print_record(const std::vector<YearRecord> &record) {
  std::puts("  year  too thin  exposed  litres applied  litres brick lost  litres shortfall");
  int64_t number = 0, too_thin = 0, exposed = 0, all_used = 0, brick_lost = 0, shortfall = 0;
  for (const YearRecord &year : record) {
    int64_t used = std::reduce(year.plaster_used.begin(), year.plaster_used.end());
    print_row(std::to_string(++number), year.too_thin, year.exposed, used, year.brick_lost, year.shortfall);
    too_thin += year.too_thin;
    exposed += year.exposed;
    all_used += used;
    brick_lost += year.brick_lost;
    shortfall += year.shortfall;
  }
  print_row("all", too_thin, exposed, all_used, brick_lost, shortfall);
}

void print_deepest_gullies(const Wall &wall) {
  auto gullies = wall.gullies();
  if (gullies.size() > 2) gullies.resize(2);
  for (const Gully &gully : gullies) {
    std::printf("  a gully from column %ld, %ld mm deep", long(gully.places[0] % width), long(gully.depth / 10));
    for (const Share &share : gully.sources) {
      long percent = std::lrint(share.fraction * 100);
      if (percent > 0) std::printf(", %ld%% %s", percent, name_of(share.source).c_str());
    }
    std::puts("");
  }
}

std::string color_of(const Surface &place) {
  if (place.thickness < standards.minimum_thickness) return "#4a1010";
  if (place.is_exposed) return "#c2452d";
  return "hsl(33,45%," + std::to_string(std::max<int64_t>(72 - place.loss / 7, 30)) + "%)";
}

void draw(std::ostream &svg, int panel, const std::string &title, const Wall &wall) {
  svg << "<g transform='translate(" << 5 + panel % 2 * (width + 5) << ' ' << 10 + panel / 2 * (height + 12) << ")'>"
      << "<text y='-3'>" << title << "</text>\n";
  auto surface = wall.surface();
  for (size_t at = 0; at < surface.size(); at++) {
    if (surface[at].is_opening) continue;
    svg << "<rect x='" << at % width << "' y='" << at / width << "' width='1' height='1' fill='" << color_of(surface[at]) << "'/>\n";
  }
  svg << "</g>\n";
}

int main(int argument_count, char **arguments) {
  Survey survey = survey_house();
  Wall surveyed(survey, materials, rates, standards);

  std::vector<Season> seasons;
  for (int year = 0; year < years; year++) seasons.push_back(season_of(year));
  std::vector<Plan> plans;
  for (const Proposal &proposal : proposals) plans.push_back(plan_for(proposal, survey));

  std::ostringstream svg;
  svg << "<svg xmlns='http://www.w3.org/2000/svg' viewBox='0 0 295 298' font-size='4.5' font-family='sans-serif'"
         " shape-rendering='crispEdges'>\n";
  int panel = 0;
  for (const Outcome &outcome : surveyed.compare(plans, seasons)) {
    std::string title = std::to_string(panel + 1) + ". " + proposals[outcome.plan].name;
    std::printf("%s%s\n", panel == 0 ? "" : "\n", title.c_str());
    print_record(outcome.record);

    // A comparison keeps only the records, so the plan is followed again to see how the wall ends.
    Wall wall = surveyed;
    wall.follow(plans[outcome.plan], seasons);
    print_deepest_gullies(wall);
    draw(svg, panel++, title, wall);
  }
  svg << "<text x='5' y='294'>Darker plaster is more worn. Red is exposed brick, and dark red is below the minimum"
         " thickness.</text></svg>\n";

  if (argument_count > 1 && !(std::ofstream(arguments[1]) << svg.str() << std::flush)) {
    std::perror(arguments[1]);
    return 1;
  }
}
