// Scores 1,000 events in an hour of noisy driving at 1 kHz. Most of these requirements can see to
// the end of the run, so they would take many minutes if each event were scored afresh.
#include <chrono>
#include <cstdio>
#include <random>

#include "drivescore.hpp"

using namespace drivescore;

int main() {
  const std::int64_t hour = 3'600'000, period = 3600, start = 1'800'000'000'000;
  std::vector<std::int64_t> times;
  std::vector<double> hazard, sensor, brake, speed, fatigue;
  std::mt19937 random(1);
  auto noise = [&] { return random() / 4294967296.0; };

  // A hazard lasts from 100 ms to 2100 ms of each period, and the driver brakes 700 ms into it.
  // The sensor reports each hazard, and then 700 blips.
  for (std::int64_t now = 0; now <= hour; now++) {
    std::int64_t since = now % period - 100;
    times.push_back(start + now);
    hazard.push_back(0 <= since && since < 2000);
    sensor.push_back(hazard.back() || (since >= 2100 && since % 2 == 0));
    brake.push_back((700 <= since && since < 2000 ? 0.7 : 0) + noise() / 10);
    speed.push_back(5 + noise());
    fatigue.push_back(1 + double(now) / hour);
  }

  Recording run{times,
                {{"hazard", hazard}, {"sensor", sensor}, {"brake", brake}, {"speed", speed},
                 {"fatigue", fatigue}}};

  const char *trigger = "hazard";
  std::int64_t shortest_ms = 0;
  std::size_t blips = 0;

  // Every event should get this verdict, this long after it began.
  auto check = [&](const char *text, Verdict verdict, std::int64_t delay_ms) {
    auto began = std::chrono::steady_clock::now();
    Scorecard card =
        Study(trigger, text, 0, Response("brake > 0.5", 5000), shortest_ms).evaluate(run);
    std::chrono::duration<double> took = std::chrono::steady_clock::now() - began;
    bool is_right = card.events.size() == 1000 && card.blips == blips && took.count() < 60;
    for (const Event &event : card.events) {
      is_right &= event.outcome.verdict == verdict && event.reaction->ms == 700 &&
                  event.outcome.decision->at_ms == event.time_ms + delay_ms;
    }
    std::printf("%s in %.2f s, with %zu blips: %s\n", is_right ? "ok" : "WRONG", took.count(),
                card.blips, text);
    return is_right;
  };

  bool is_right = check("eventually[0, 2s] (brake > 0.5)", Verdict::passed, 700);
  is_right &= check("speed <= 8 until not hazard", Verdict::passed, 2000);
  is_right &= check("eventually[0, 2s] (brake > 0.5 and speed < 8 until not hazard)",
                    Verdict::passed, 2000);

  // Each of these is settled at once, but gets its margin from the run's very last sample.
  is_right &= check("speed < 99 until fatigue > 0", Verdict::passed, 0);
  is_right &= check("always (fatigue < 0)", Verdict::failed, 0);

  trigger = "sensor";
  shortest_ms = 2000;
  blips = 700'000;
  is_right &= check("eventually[0, 2s] (brake > 0.5)", Verdict::passed, 700);
  return is_right ? 0 : 1;
}
