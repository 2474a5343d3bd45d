// Scores studies whose events are settled long after they begin.
#include <unistd.h>

#include <algorithm>
#include <cstdio>
#include <ctime>
#include <random>
#include <string>

#include "drivescore.hpp"

using namespace drivescore;

static double cpu_seconds() { return double(std::clock()) / CLOCKS_PER_SEC; }

// An hour at 1 kHz has 1,000 hazards, and a speed zone in its last six minutes.
static bool a_late_zone_settles_each_event() {
  const std::int64_t zone_ms = 3'240'000;
  std::vector<std::int64_t> times;
  std::vector<double> hazard, speed, zone;
  for (std::int64_t now = 0; now < 3'600'000; now++) {
    times.push_back(now);
    hazard.push_back(1000 <= now % 3600 && now % 3600 < 2000);
    speed.push_back(now % 2 == 0 ? 29.5 : 30.5);
    zone.push_back(now >= zone_ms);
  }

  // Every event should get this verdict, this long after both it and the zone have begun.
  auto check = [&](const char *text, Verdict verdict, double margin, std::int64_t delay_ms) {
    const double began = cpu_seconds();
    Scorecard card = Study("hazard", text).evaluate(
        {times, {{"hazard", hazard}, {"speed", speed}, {"zone", zone}}});
    const double took = cpu_seconds() - began;
    bool is_right = card.events.size() == 1000 && took < 30;
    for (std::size_t i = 0; i < card.events.size(); i++) {
      const Event &event = card.events[i];
      is_right &= event.time_ms == 1000 + 3600 * std::int64_t(i) &&
                  event.outcome.verdict == verdict && event.outcome.decision->margin == margin &&
                  event.outcome.decision->at_ms == (i < 900 ? zone_ms : event.time_ms) + delay_ms;
    }
    std::printf("%s in %.2f s: %s\n", is_right ? "ok" : "WRONG", took, text);
    return is_right;
  };

  bool is_right = check("always[0, end] (zone implies speed <= 30)", Verdict::failed, -0.5, 1);
  is_right &= check("eventually (zone and speed < 30)", Verdict::passed, 0.5, 0);
  return is_right;
}

// Draws a requirement about a run of 100 s. Most of its windows are long, and each of its
// conditions either flips all the time or changes once, late in the run.
static std::string random_requirement(std::mt19937 &random, int depth) {
  static const char *const conditions[] = {
      "(zone and speed < 30)", "(zone implies speed <= 30)", "(speed < 30 and speed > 30)",
      "(speed < 30)",          "zone",                       "(not zone)"};
  static const char *const windows[] = {"", "[0, end]", "[0, 40s]", "[30s, 31s]", "[0, 20]"};
  if (depth == 0) return conditions[random() % 6];

  const std::string left = random_requirement(random, int(random() % depth));
  const std::string right = random_requirement(random, depth - 1);
  const std::string window = windows[random() % 5];
  switch (random() % 6) {
    case 0: return "(" + left + " and " + right + ")";
    case 1: return "(" + left + " or " + right + ")";
    case 2: return "(" + left + " until" + window + " " + right + ")";
    case 3: return "(not (" + left + " until" + window + " " + right + "))";
    case 4: return "always" + window + " (" + right + ")";
    default: return "eventually" + window + " (" + right + ")";
  }
}

// Whatever the requirement, and however late its events are settled, 250 of them cost about as much
// as 5, apart from the ranges of samples that they list.
static bool an_event_only_costs_what_it_lists() {
  std::mt19937 random(1);
  std::vector<std::int64_t> times;
  std::vector<double> seldom, often, speed, zone;
  for (std::int64_t now = 0; now < 100'000; now += 1 + random() % 7) {
    times.push_back(now);
    seldom.push_back(now % 20'000 < 100);
    often.push_back(now % 400 < 100);
    speed.push_back(29 + random() / 2147483648.0);
    zone.push_back(now >= 90'000);
  }

  const Recording run{times,
                      {{"seldom", seldom}, {"often", often}, {"speed", speed}, {"zone", zone}}};

  // Returns the time, less an allowance for what's listed.
  auto cost = [&](const char *trigger, const std::string &text) {
    const double began = cpu_seconds();
    const Scorecard card = Study(trigger, text).evaluate(run);
    double took = cpu_seconds() - began;
    for (const Event &event : card.events) {
      if (event.outcome.decision) took -= 5e-6 * double(event.outcome.decision->samples.size());
    }
    return took;
  };

  for (int i = 0; i < 150; i++) {
    const std::string text = random_requirement(random, 1 + i % 3);
    const double few = std::max(cost("seldom", text), 0.0), many = cost("often", text);
    if (many > 10 * few + 0.1) {
      std::printf("WRONG, with %.3f s for 250 events and %.3f s for 5: %s\n", many, few,
                  text.c_str());
      return false;
    }
  }
  return true;
}

int main() {
  alarm(120);  // A study that hangs should fail this test, and not hang it too.
  return an_event_only_costs_what_it_lists() && a_late_zone_settles_each_event() ? 0 : 1;
}
