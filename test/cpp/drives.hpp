// The requirements, studies and drives that several tests share.
#pragma once

#include "drivescore.hpp"

using namespace drivescore;

inline const char always_braking[] =
    "always[0, end] (hazard implies eventually[0, 2s] (brake > 0.5))";
inline const char braking_in_time[] = "eventually[0, 2s] (brake > 0.5)";

// It takes its times in the same order as a Study.
inline Study braking_study(std::int64_t quiet_ms = 0, std::int64_t limit_ms = 5000,
                           std::int64_t shortest_ms = 0) {
  return Study("hazard", braking_in_time, quiet_ms, Response("brake > 0.5", limit_ms), shortest_ms);
}

// A hazard appears at 1000. The driver brakes on the deadline, or a millisecond after it.
namespace one_hazard {

inline const std::vector<std::int64_t> times{0, 1000, 2000, 3000, 3001, 5000};
inline const std::vector<double> hazard{0, 1, 1, 0, 0, 0};
inline const std::vector<double> on_time{0, 0, 0, 0.75, 0.75, 0};
inline const std::vector<double> late{0, 0, 0.25, 0, 1, 0};

inline Recording drive(View<double> brake) {
  return {times, {{"hazard", hazard}, {"brake", brake}}};
}

}  // namespace one_hazard

// It has a hazard of 20 ms, and then a real one.
inline Recording short_drive() {
  static const std::vector<std::int64_t> times_ms{0, 1000, 1020, 5000, 5400, 9000};
  static const std::vector<double> hazards{0, 1, 0, 1, 1, 0}, brake{0, 0, 0, 0, 0.75, 0};
  return {times_ms, {{"hazard", hazards}, {"brake", brake}}};
}

inline bool is(const Evidence &evidence, const char *condition, bool is_met, std::size_t first,
               std::size_t last) {
  return evidence.condition == condition && evidence.is_met == is_met &&
         evidence.first_sample == first && evidence.last_sample == last;
}

inline bool sums_up(const Scorecard &card, RunVerdict verdict, std::size_t passed,
                    std::size_t failed, std::size_t undecided) {
  return card.verdict == verdict && card.passed == passed && card.failed == failed &&
         card.undecided == undecided && card.worst.has_value() == (passed + failed > 0);
}

// The braking study, with a shortest time of 200, passes the short drive.
inline bool passes_short_drive(const Scorecard &card) {
  if (!sums_up(card, RunVerdict::passed, 1, 0, 0) || card.blips != 1) return false;
  const Event &event = card.events.at(0);
  return event.time_ms == 5000 && event.outcome.decision->at_ms == 5400 &&
         event.outcome.decision->margin == 0.25 && event.reaction->ms == 400;
}

// As a whole run, the short drive fails `braking_in_time`.
inline bool fails_short_drive(const Outcome &outcome) {
  return outcome.verdict == Verdict::failed && outcome.decision->at_ms == 2000 &&
         outcome.decision->margin == -0.5;
}
