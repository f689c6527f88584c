// Tries four maintenance plans on one facade for eight years, and prints how each one ends. Given
// a file's name, it also draws them there as an SVG. The wall and the rates are invented.
//
// A place is 5 cm square, a thickness is in tenths of a millimetre, and rain is in millimetres.
#include <algorithm>
#include <cmath>
#include <cstdio>
#include <fstream>
#include <random>
#include <sstream>

#include "earthwall.hpp"

using namespace earthwall;

constexpr int width = 140, height = 84, years = 8;

// A unit of plaster covers 25 square centimetres to a tenth of a millimetre.
constexpr int64_t units_per_litre = 4000;

enum Mix { mud, shea_butter };

const Materials materials{
    .brick = {.resistance = 900, .damp_fade = 70, .daily_drying = 60},
    .mixes = {{.resistance = 260, .damp_fade = 55, .daily_drying = 50},
              {.resistance = 700, .damp_fade = 40, .daily_drying = 30}},
};
const Rates rates{.turning_depth = 5, .saturating_water = 1500, .damp_wear = 220};
const Standards standards{.minimum_thickness = 3900, .sound_plaster = 250, .blemish_depth = 100, .gully_depth = 100};

// A house front with pinnacles, a door, two windows and three spouts, of which one is broken.
Survey survey_house() {
  std::mt19937 random(1);
  Survey survey{.width = width, .height = height, .places = {}, .spouts = {}};
  for (int row = 0; row < height; row++) {
    for (int column = 0; column < width; column++) {
      bool is_sky = row < 9 && std::abs(column % 20 * 2 - 19) > row;
      bool is_door = row >= 46 && column >= 61 && column < 79;
      bool is_window = row >= 30 && row < 42 && ((column >= 30 && column < 40) || (column >= 100 && column < 110));
      // Hand-laid plaster undulates, and that's what first gathers the rain into rills.
      int64_t plaster = 270 + std::lround(10 * std::sin(column * 0.45 + std::sin(row * 0.2))) + random() % 10;
      survey.places.push_back(is_sky || is_door || is_window ? opening() : masonry(4000, plaster, mud));
    }
  }

  survey.spouts = {
      {.column = 18, .row = 16, .width = 3, .roof_area = 4000, .spill_per_mille = 20},
      {.column = 88, .row = 16, .width = 3, .roof_area = 4000, .spill_per_mille = 8},
      {.column = 119, .row = 16, .width = 4, .roof_area = 4000, .spill_per_mille = 90},
  };
  return survey;
}

// Twenty storms, and then the dry season. Every plan gets the same weather.
std::vector<Storm> season_of(int year) {
  std::mt19937 random(year);
  std::vector<Storm> storms;
  for (int index = 0; index < 20; index++) {
    int64_t rain = 10 + random() % 35;
    storms.push_back({.facade_rain = rain / 6, .roof_rain = rain, .ground_damp = rain * 15, .dry_days = 5});
  }
  storms.back().dry_days = 270;
  return storms;
}

struct Proposal {
  const char *name;
  Job yearly_job;
  bool mends_spouts;
};

const Proposal plans[] = {
    {"No upkeep", {.mix = mud, .plaster = 0, .scope = blemishes()}, false},
    {"Patch with mud", {.mix = mud, .plaster = 40 * units_per_litre, .scope = blemishes()}, false},
    {"Mend spouts, patch with shea", {.mix = shea_butter, .plaster = 40 * units_per_litre, .scope = blemishes()}, true},
    {"Replaster with mud", {.mix = mud, .plaster = 300 * units_per_litre, .scope = whole_wall(20)}, false},
};

// Returns the plaster that was used. The masons work just before each year's rains.
int64_t follow(const Proposal &plan, const Survey &survey, Wall &wall) {
  for (size_t index = 0; plan.mends_spouts && index < survey.spouts.size(); index++) {
    Spout mended = survey.spouts[index];
    mended.spill_per_mille = 2;
    wall.replace_spout(index, mended);
  }

  int64_t used = 0;
  for (int year = 0; year < years; year++) {
    used += wall.repair(plan.yearly_job);
    wall.run_season(season_of(year));
  }
  return used;
}

void report(const Proposal &plan, const Wall &wall, int64_t used) {
  auto exposed = std::ranges::count_if(wall.surface(), &Surface::is_exposed);
  auto thin = std::ranges::count(wall.priorities(), earthwall_Defect_too_thin, &Priority::defect);
  std::printf("%s: %ld litres used, %td places exposed, %td too thin\n", plan.name, long(used / units_per_litre), exposed, thin);

  auto gullies = wall.gullies();
  if (gullies.size() > 2) gullies.resize(2);
  for (const Gully &gully : gullies) {
    std::printf("  a gully from column %ld, %ld mm deep", long(gully.places[0] % width), long(gully.depth / 10));
    for (const Share &share : gully.sources) std::printf(", %.0f%% %s", share.fraction * 100, name_of(share.source).c_str());
    std::puts("");
  }
}

std::string color_of(const Surface &place) {
  if (place.thickness < standards.minimum_thickness) return "#4a1010";
  if (place.is_exposed) return "#c2452d";
  return "hsl(33,45%," + std::to_string(std::max<int64_t>(72 - place.loss / 7, 30)) + "%)";
}

void draw(std::ostream &svg, int panel, const Proposal &plan, const Wall &wall) {
  svg << "<g transform='translate(" << 5 + panel % 2 * (width + 5) << ' ' << 10 + panel / 2 * (height + 12) << ")'>"
      << "<text y='-3'>" << plan.name << "</text>\n";
  auto surface = wall.surface();
  for (size_t at = 0; at < surface.size(); at++) {
    if (surface[at].is_opening) continue;
    svg << "<rect x='" << at % width << "' y='" << at / width << "' width='1' height='1' fill='" << color_of(surface[at]) << "'/>\n";
  }
  svg << "</g>\n";
}

int main(int argument_count, char **arguments) {
  Survey survey = survey_house();
  Wall surveyed(survey, materials, rates, standards);

  std::ostringstream svg;
  svg << "<svg xmlns='http://www.w3.org/2000/svg' viewBox='0 0 295 202' font-size='4.5' font-family='sans-serif'"
         " shape-rendering='crispEdges'>\n";
  int panel = 0;
  for (const Proposal &plan : plans) {
    Wall wall = surveyed;
    int64_t used = follow(plan, survey, wall);
    report(plan, wall, used);
    draw(svg, panel++, plan, wall);
  }
  svg << "<text x='5' y='198'>Darker plaster is more worn. Red is exposed brick, and dark red is below the minimum"
         " thickness.</text></svg>\n";

  if (argument_count > 1 && !(std::ofstream(arguments[1]) << svg.str() << std::flush)) {
    std::perror(arguments[1]);
    return 1;
  }
}
