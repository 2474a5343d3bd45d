// Scores studies whose events are settled long after they begin.
#include <algorithm>
#include <random>
#include <string>

#include "drivescore.hpp"
#include "timing.hpp"

using namespace drivescore;

// An hour at 1 kHz has 1,000 hazards, and a speed zone in its last six minutes.
static void a_late_zone_settles_each_event() {
  const std::int64_t zone_ms = 3'240'000;
  std::vector<std::int64_t> times;
  std::vector<double> hazard, speed, zone;
  for (std::int64_t now = 0; now < 3'600'000; now++) {
    times.push_back(now);
    hazard.push_back(1000 <= now % 3600 && now % 3600 < 2000);
    speed.push_back(now % 2 == 0 ? 29.5 : 30.5);
    zone.push_back(now >= zone_ms);
  }

  const Recording run{times, {{"hazard", hazard}, {"speed", speed}, {"zone", zone}}};

  // Every event should get this verdict, this long after both it and the zone have begun.
  auto check = [&](const char *text, Verdict verdict, double margin, std::int64_t delay_ms) {
    Scorecard card = in_good_time(text, [&] { return Study("hazard", text).evaluate(run); });
    EXPECT_ABOUT(card.events.size() == 1000, text);
    for (std::size_t i = 0; i < card.events.size(); i++) {
      const Event &event = card.events[i];
      const std::int64_t due_ms = (i < 900 ? zone_ms : event.time_ms) + delay_ms;
      EXPECT_ABOUT(event.time_ms == 1000 + 3600 * std::int64_t(i), text);
      EXPECT_ABOUT(event.outcome.verdict == verdict, text);
      EXPECT_ABOUT(event.outcome.decision->margin == margin, text);
      EXPECT_ABOUT(event.outcome.decision->at_ms == due_ms, text);
    }
  };

  check("always[0, end] (zone implies speed <= 30)", Verdict::failed, -0.5, 1);
  check("eventually (zone and speed < 30)", Verdict::passed, 0.5, 0);
}

// Draws a requirement about a run of 100 s. Most of its windows are long, and each of its
// conditions either flips all the time or changes once, late in the run.
static std::string random_requirement(std::mt19937 &random, int depth) {
  static const char *const conditions[] = {
      "(zone and speed < 30)", "(zone implies speed <= 30)", "(speed < 30 and speed > 30)",
      "(speed < 30)",          "zone",                       "(not zone)"};
  static const char *const windows[] = {"", "[0, end]", "[0, 40s]", "[30s, 31s]", "[0, 20]"};
  if (depth == 0) return conditions[random() % 6];

  const std::string left = random_requirement(random, int(random() % depth));
  const std::string right = random_requirement(random, depth - 1);
  const std::string window = windows[random() % 5];
  switch (random() % 6) {
    case 0: return "(" + left + " and " + right + ")";
    case 1: return "(" + left + " or " + right + ")";
    case 2: return "(" + left + " until" + window + " " + right + ")";
    case 3: return "(not (" + left + " until" + window + " " + right + "))";
    case 4: return "always" + window + " (" + right + ")";
    default: return "eventually" + window + " (" + right + ")";
  }
}

// Whatever the requirement, and however late its events are settled, 250 of them cost about as much
// as 5, apart from the ranges of samples that they list.
static void an_event_only_costs_what_it_lists() {
  std::mt19937 random(1);
  std::vector<std::int64_t> times;
  std::vector<double> seldom, often, speed, zone;
  for (std::int64_t now = 0; now < 100'000; now += 1 + random() % 7) {
    times.push_back(now);
    seldom.push_back(now % 20'000 < 100);
    often.push_back(now % 400 < 100);
    speed.push_back(29 + random() / 2147483648.0);
    zone.push_back(now >= 90'000);
  }

  const Recording run{times,
                      {{"seldom", seldom}, {"often", often}, {"speed", speed}, {"zone", zone}}};

  // Returns the time, less an allowance for what's listed.
  auto cost = [&](const char *trigger, const std::string &text) {
    Scorecard card{};
    double took = seconds_for([&] { card = Study(trigger, text).evaluate(run); });
    for (const Event &event : card.events) {
      if (event.outcome.decision) took -= 5e-6 * double(event.outcome.decision->samples.size());
    }
    return took;
  };

  for (int i = 0; i < 150; i++) {
    const std::string text = random_requirement(random, 1 + i % 3);
    const double few = std::max(cost("seldom", text), 0.0), many = cost("often", text);
    EXPECT_ABOUT(many <= 10 * few + 0.1,
                 text + " took " + std::to_string(few) + " s, then " + std::to_string(many));
  }
}

int main() {
  an_event_only_costs_what_it_lists();
  a_late_zone_settles_each_event();
}
