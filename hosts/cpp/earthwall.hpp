// The library as a C++ class, which frees what it owns and throws when a call is refused.
// earthwall.h, which the build writes, describes each record and call.
#pragma once

#include <deque>
#include <memory>
#include <new>
#include <span>
#include <stdexcept>
#include <string>
#include <vector>

// Otherwise the C types are hidden, and GCC warns about every class that has one as a field.
#define STET_HIDES_NOTHING
#include "earthwall.h"

namespace earthwall {

using Coat = earthwall_Coat;
using Material = earthwall_Material;
using Patch = earthwall_Patch;
using Priority = earthwall_Priority;
using Rates = earthwall_Rates;
using Scope = earthwall_Scope;
using Share = earthwall_Share;
using Source = earthwall_Source;
using Spout = earthwall_Spout;
using SpoutChange = earthwall_SpoutChange;
using Standards = earthwall_Standards;
using Storm = earthwall_Storm;
using Surface = earthwall_Surface;
using Surveyed = earthwall_Surveyed;

inline Surveyed masonry(int64_t brick, int64_t plaster, int64_t mix) {
  return {.kind = earthwall_Surveyed_masonry, .masonry = {.brick = brick, .plaster = plaster, .mix = mix}};
}

inline Surveyed opening() { return {.kind = earthwall_Surveyed_opening, .masonry = {}}; }

inline Scope thin_places() { return {.kind = earthwall_Scope_thin_places, .whole_wall = 0}; }
inline Scope exposed_brick() { return {.kind = earthwall_Scope_exposed_brick, .whole_wall = 0}; }
inline Scope blemishes() { return {.kind = earthwall_Scope_blemishes, .whole_wall = 0}; }
inline Scope whole_wall(int64_t coat) { return {.kind = earthwall_Scope_whole_wall, .whole_wall = coat}; }

struct Survey {
  int64_t width, height;
  std::vector<Surveyed> places;
  std::vector<Spout> spouts;
};

struct Materials {
  Material brick;
  std::vector<Material> mixes;
};

struct Gully {
  std::vector<int64_t> places;
  int64_t depth;
  std::vector<Share> sources;
};

// Unlike the C struct, this has no coat limit unless it's given one, however it's initialized.
struct Job {
  int64_t mix, plaster;
  Scope scope;
  int64_t coat_limit = 0;
};

struct Area {
  decltype(earthwall_Area::kind) kind;
  std::vector<int64_t> places;
};

inline Area whole_facade() { return {.kind = earthwall_Area_whole_facade, .places = {}}; }
inline Area at_places(std::vector<int64_t> places) { return {.kind = earthwall_Area_places, .places = std::move(places)}; }
inline Area in_gullies() { return {.kind = earthwall_Area_gullies, .places = {}}; }

struct AimedJob {
  Job job;
  Area area;
};

using Round = std::vector<AimedJob>;

struct JobReport {
  int64_t used, outside;
  std::vector<Patch> patches;
};

struct Year {
  std::vector<SpoutChange> spout_changes;
  Round round;
};

using Plan = std::vector<Year>;
using Season = std::vector<Storm>;

struct YearRecord {
  std::vector<int64_t> plaster_used;
  int64_t too_thin, exposed, brick_lost, shortfall;

  bool operator==(const YearRecord &) const = default;
};

struct Outcome {
  int64_t plan;
  std::vector<YearRecord> record;

  bool operator==(const Outcome &) const = default;
};

inline std::string name_of(const Source &source) {
  if (source.kind == earthwall_Source_spout) return "spout " + std::to_string(source.spout);
  if (source.kind == earthwall_Source_spout_damp) return "damp from spout " + std::to_string(source.spout_damp);
  return source.kind == earthwall_Source_rain ? "rain" : "rising damp";
}

namespace detail {

inline std::string describe(const earthwall_Problem &problem) {
  using std::to_string;
  switch (problem.kind) {
    case earthwall_Problem_wrong_map_size: return "the map needs " + to_string(problem.wrong_map_size) + " places";
    case earthwall_Problem_no_such_mix: return "there's no mix " + to_string(problem.no_such_mix);
    case earthwall_Problem_no_such_place: return "there's no place " + to_string(problem.no_such_place);
    case earthwall_Problem_no_such_spout: return "there's no spout " + to_string(problem.no_such_spout);
    case earthwall_Problem_spout_off_wall: return "spout " + to_string(problem.spout_off_wall) + " misses the wall";
    case earthwall_Problem_wrong_year_count: return "a plan needs " + to_string(problem.wrong_year_count) + " years, one for each season";
  }
  throw std::logic_error("earthwall.hpp is older than the library");
}

// A number outside its range, or an unknown kind, stops the call before it begins, and only the
// message tells that from a bug. The calls are made with no heap, since such a stop would otherwise
// free the wall.
inline void check(earthwall_TryStatus status) {
  if (status == earthwall_RETURNED) return;
  if (status == earthwall_OUT_OF_MEMORY) throw std::bad_alloc();
  std::string reason = earthwall_stopped();
  if (reason.find("the host's value") != std::string::npos) throw std::invalid_argument(reason);
  if (reason == "Where at the boundary") throw std::invalid_argument("a scope, an area or a surveyed place has an unknown kind");
  throw std::runtime_error(reason);
}

// Makes a call whose last parameter is its result.
template <class Result, class Function, class... Arguments>
Result call(Function function, Arguments... arguments) {
  Result result;
  check(function(nullptr, arguments..., &result));
  return result;
}

// Makes a call that can fail with a Problem. Every such result has the same two kinds.
template <class Result, class Function, class... Arguments>
Result call_or_throw(Function function, Arguments... arguments) {
  Result result = call<Result>(function, arguments...);
  if (result.kind == earthwall_WallOrProblem_failed) throw std::invalid_argument(describe(result.failed));
  return result;
}

// With a capacity of 0, the library only reads the items.
template <class List, class Item>
List lend(const std::vector<Item> &items) {
  return {const_cast<Item *>(items.data()), items.size(), 0};
}

inline earthwall_Job lend_job(const Job &job) {
  return {.mix = job.mix, .plaster = job.plaster, .scope = job.scope, .coat_limit = job.coat_limit};
}

inline std::vector<earthwall_AimedJob> lend_jobs(const Round &round) {
  std::vector<earthwall_AimedJob> lent;
  for (const auto &[job, area] : round) {
    lent.push_back({.job = lend_job(job), .area = {.kind = area.kind, .places = lend<earthwall_IntList>(area.places)}});
  }
  return lent;
}

// Keeps the C forms of some plans' lists for as long as a call needs them.
class PlanLender {
 public:
  earthwall_YearList lend_plan(const Plan &plan) {
    auto &years = plans_.emplace_back();
    for (const Year &year : plan) {
      years.push_back({.spout_changes = lend<earthwall_SpoutChangeList>(year.spout_changes),
                       .round = lend<earthwall_AimedJobList>(rounds_.emplace_back(lend_jobs(year.round)))});
    }
    return lend<earthwall_YearList>(years);
  }

 private:
  std::deque<std::vector<earthwall_Year>> plans_;
  std::deque<std::vector<earthwall_AimedJob>> rounds_;
};

inline std::vector<earthwall_StormList> lend_seasons(const std::vector<Season> &seasons) {
  std::vector<earthwall_StormList> lent;
  for (const Season &season : seasons) lent.push_back(lend<earthwall_StormList>(season));
  return lent;
}

template <class List>
auto copy_of(const List &list) {
  return std::vector(list.data, list.data + list.size);
}

// For items that hold lists of their own.
template <class List, class Convert>
auto copy_of(const List &list, Convert convert) {
  std::vector<decltype(convert(*list.data))> items;
  for (const auto &item : std::span(list.data, list.size)) items.push_back(convert(item));
  return items;
}

template <class List, class... Convert>
auto to_vector(List list, void (*drop)(List *), Convert... convert) {
  std::unique_ptr<List, void (*)(List *)> owner(&list, drop);
  return copy_of(list, convert...);
}

inline YearRecord copy_year(const earthwall_YearRecord &year) {
  return {copy_of(year.plaster_used), year.too_thin, year.exposed, year.brick_lost, year.shortfall};
}

}  // namespace detail

// A call that's refused throws std::invalid_argument, and leaves the wall as it was. If a change
// throws anything else, such as std::bad_alloc, the wall is lost, and later calls throw too.
class Wall {
 public:
  Wall(const Survey &survey, const Materials &materials, const Rates &rates, const Standards &standards) {
    earthwall_Survey lent_survey{survey.width, survey.height, detail::lend<earthwall_SurveyedList>(survey.places),
                                 detail::lend<earthwall_SpoutList>(survey.spouts)};
    earthwall_Materials lent_materials{materials.brick, detail::lend<earthwall_MaterialList>(materials.mixes)};
    wall_ = detail::call_or_throw<earthwall_WallOrProblem>(
        earthwall_try_Wall_new, &lent_survey, &lent_materials, &rates, &standards).ok;
  }

  Wall(const Wall &other) : wall_(detail::call<earthwall_Wall>(earthwall_try_Wall_duplicate, other.handle())) {}

  Wall &operator=(Wall other) {
    std::swap(wall_, other.wall_);
    std::swap(is_lost_, other.is_lost_);
    return *this;
  }

  ~Wall() {
    if (!is_lost_) earthwall_drop_Wall(&wall_);
  }

  void run_season(const std::vector<Storm> &storms) {
    change([&](earthwall_Wall *wall) {
      detail::check(earthwall_try_Wall_run_season(nullptr, wall, {storms.data(), storms.size()}));
    });
  }

  // Returns the plaster that was used.
  int64_t repair(const Job &job) {
    int64_t used = 0;
    change([&](earthwall_Wall *wall) {
      earthwall_Job lent = detail::lend_job(job);
      used = detail::call_or_throw<earthwall_IntOrProblem>(earthwall_try_Wall_repair, wall, &lent).ok;
    });
    return used;
  }

  // Returns a report for each job.
  std::vector<JobReport> do_round(const Round &round) {
    std::vector<JobReport> reports;
    change([&](earthwall_Wall *wall) {
      auto jobs = detail::lend_jobs(round);
      auto done = detail::call_or_throw<earthwall_JobReportListOrProblem>(
          earthwall_try_Wall_do_round, wall, earthwall_AimedJobSlice{jobs.data(), jobs.size()});
      reports = detail::to_vector(done.ok, earthwall_drop_JobReportList, [](const earthwall_JobReport &report) {
        return JobReport{report.used, report.outside, detail::copy_of(report.patches)};
      });
    });
    return reports;
  }

  void replace_spout(int64_t index, const Spout &spout) {
    change([&](earthwall_Wall *wall) {
      detail::call_or_throw<earthwall_NothingOrProblem>(earthwall_try_Wall_replace_spout, wall, index, &spout);
    });
  }

  // Takes a season for each of the plan's years, and returns a record of each.
  std::vector<YearRecord> follow(const Plan &plan, const std::vector<Season> &seasons) {
    std::vector<YearRecord> record;
    change([&](earthwall_Wall *wall) {
      detail::PlanLender lender;
      auto years = lender.lend_plan(plan);
      auto storms = detail::lend_seasons(seasons);
      auto followed = detail::call_or_throw<earthwall_YearRecordListOrProblem>(
          earthwall_try_Wall_follow, wall, years, earthwall_StormListSlice{storms.data(), storms.size()});
      record = detail::to_vector(followed.ok, earthwall_drop_YearRecordList, detail::copy_year);
    });
    return record;
  }

  // Tries each plan on a copy of the wall, and returns the best first.
  std::vector<Outcome> compare(const std::vector<Plan> &plans, const std::vector<Season> &seasons) const {
    detail::PlanLender lender;
    std::vector<earthwall_YearList> lent;
    for (const Plan &plan : plans) lent.push_back(lender.lend_plan(plan));
    auto storms = detail::lend_seasons(seasons);
    auto compared = detail::call_or_throw<earthwall_OutcomeListOrProblem>(
        earthwall_try_Wall_compare, handle(), earthwall_YearListSlice{lent.data(), lent.size()},
        earthwall_StormListSlice{storms.data(), storms.size()});
    return detail::to_vector(compared.ok, earthwall_drop_OutcomeList, [](const earthwall_Outcome &outcome) {
      return Outcome{outcome.plan, detail::copy_of(outcome.record, detail::copy_year)};
    });
  }

  std::vector<int64_t> runoff_from(int64_t place) const {
    auto path = detail::call_or_throw<earthwall_IntListOrProblem>(earthwall_try_Wall_runoff_from, handle(), place);
    return detail::to_vector(path.ok, earthwall_drop_IntList);
  }

  std::vector<Surface> surface() const {
    auto places = detail::call<earthwall_SurfaceList>(earthwall_try_Wall_surface, handle());
    return detail::to_vector(places, earthwall_drop_SurfaceList);
  }

  std::vector<Coat> coats_at(int64_t place) const {
    auto coats = detail::call_or_throw<earthwall_CoatListOrProblem>(earthwall_try_Wall_coats_at, handle(), place);
    return detail::to_vector(coats.ok, earthwall_drop_CoatList);
  }

  std::vector<Gully> gullies() const {
    auto found = detail::call<earthwall_GullyList>(earthwall_try_Wall_gullies, handle());
    return detail::to_vector(found, earthwall_drop_GullyList, [](const earthwall_Gully &gully) {
      return Gully{detail::copy_of(gully.places), gully.depth, detail::copy_of(gully.sources)};
    });
  }

  std::vector<Priority> priorities() const {
    auto ranked = detail::call<earthwall_PriorityList>(earthwall_try_Wall_priorities, handle());
    return detail::to_vector(ranked, earthwall_drop_PriorityList);
  }

 private:
  const earthwall_Wall *handle() const {
    if (is_lost_) throw std::logic_error("the wall was lost when an earlier change failed");
    return &wall_;
  }

  // A wall that was stopped partway through a change can't be read, or even freed.
  template <class Change>
  void change(Change make_change) {
    handle();
    try {
      make_change(&wall_);
    } catch (const std::invalid_argument &) {
      throw;
    } catch (...) {
      is_lost_ = true;
      throw;
    }
  }

  earthwall_Wall wall_;
  bool is_lost_ = false;
};

}  // namespace earthwall
