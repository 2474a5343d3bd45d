// Scores studies whose events are settled long after they begin.
#include <unistd.h>

#include <cstdio>
#include <ctime>

#include "drivescore.hpp"

using namespace drivescore;

static double cpu_seconds() { return double(std::clock()) / CLOCKS_PER_SEC; }

// An hour at 1 kHz has 1,000 hazards, and a speed zone in its last six minutes.
static bool a_late_zone_settles_each_event() {
  const std::int64_t zone_ms = 3'240'000;
  std::vector<std::int64_t> times;
  std::vector<double> hazard, speed, zone;
  for (std::int64_t now = 0; now < 3'600'000; now++) {
    times.push_back(now);
    hazard.push_back(1000 <= now % 3600 && now % 3600 < 2000);
    speed.push_back(now % 2 == 0 ? 29.5 : 30.5);
    zone.push_back(now >= zone_ms);
  }

  // Every event should get this verdict, this long after both it and the zone have begun.
  auto check = [&](const char *text, Verdict verdict, double margin, std::int64_t delay_ms) {
    const double began = cpu_seconds();
    Scorecard card = Study("hazard", text).evaluate(
        {times, {{"hazard", hazard}, {"speed", speed}, {"zone", zone}}});
    const double took = cpu_seconds() - began;
    bool is_right = card.events.size() == 1000 && took < 30;
    for (std::size_t i = 0; i < card.events.size(); i++) {
      const Event &event = card.events[i];
      is_right &= event.time_ms == 1000 + 3600 * std::int64_t(i) &&
                  event.outcome.verdict == verdict && event.outcome.decision->margin == margin &&
                  event.outcome.decision->at_ms == (i < 900 ? zone_ms : event.time_ms) + delay_ms;
    }
    std::printf("%s in %.2f s: %s\n", is_right ? "ok" : "WRONG", took, text);
    return is_right;
  };

  bool is_right = check("always[0, end] (zone implies speed <= 30)", Verdict::failed, -0.5, 1);
  is_right &= check("eventually (zone and speed < 30)", Verdict::passed, 0.5, 0);
  return is_right;
}

int main() {
  alarm(120);  // A study that hangs should fail this test, and not hang it too.
  return a_late_zone_settles_each_event() ? 0 : 1;
}
