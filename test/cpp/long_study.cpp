// Scores 1,000 events in an hour of noisy driving at 1 kHz. Most of these requirements can see to
// the end of the run, so they would take many minutes if each event were scored afresh.
#include <random>

#include "drivescore.hpp"
#include "timing.hpp"

using namespace drivescore;

// A way to find the 1,000 hazards, and how many blips it has to ignore.
struct Trigger {
  const char *text;
  std::int64_t shortest_ms;
  std::size_t blips;
};

static const Trigger clean{"hazard", 0, 0}, noisy{"sensor", 2000, 700'000};

int main() {
  const std::int64_t hour = 3'600'000, period = 3600, start = 1'800'000'000'000;
  std::vector<std::int64_t> times;
  std::vector<double> hazard, sensor, brake, speed, fatigue;
  std::mt19937 random(1);
  auto noise = [&] { return random() / 4294967296.0; };

  // A hazard lasts from 100 ms to 2100 ms of each period, and the driver brakes 700 ms into it.
  // The sensor reports each hazard, and then 700 blips.
  for (std::int64_t now = 0; now <= hour; now++) {
    std::int64_t since = now % period - 100;
    times.push_back(start + now);
    hazard.push_back(0 <= since && since < 2000);
    sensor.push_back(hazard.back() || (since >= 2100 && since % 2 == 0));
    brake.push_back((700 <= since && since < 2000 ? 0.7 : 0) + noise() / 10);
    speed.push_back(5 + noise());
    fatigue.push_back(1 + double(now) / hour);
  }

  Recording run{times,
                {{"hazard", hazard}, {"sensor", sensor}, {"brake", brake}, {"speed", speed},
                 {"fatigue", fatigue}}};

  // Every event should get this verdict, this long after it began.
  auto check = [&](const Trigger &trigger, const char *text, Verdict verdict,
                   std::int64_t delay_ms) {
    Scorecard card = in_good_time(text, [&] {
      return Study(trigger.text, text, 0, Response("brake > 0.5", 5000), trigger.shortest_ms)
          .evaluate(run);
    });
    EXPECT_ABOUT(card.events.size() == 1000 && card.blips == trigger.blips, text);
    for (const Event &event : card.events) {
      EXPECT_ABOUT(event.outcome.verdict == verdict && event.reaction->ms == 700, text);
      EXPECT_ABOUT(event.outcome.decision->at_ms == event.time_ms + delay_ms, text);
    }
  };

  check(clean, "eventually[0, 2s] (brake > 0.5)", Verdict::passed, 700);
  check(noisy, "eventually[0, 2s] (brake > 0.5)", Verdict::passed, 700);
  check(clean, "speed <= 8 until not hazard", Verdict::passed, 2000);
  check(clean, "eventually[0, 2s] (brake > 0.5 and speed < 8 until not hazard)", Verdict::passed,
        2000);

  // Each of these is settled at once, but gets its margin from the run's very last sample.
  check(clean, "speed < 99 until fatigue > 0", Verdict::passed, 0);
  check(clean, "always (fatigue < 0)", Verdict::failed, 0);
}
