// Scores an hour of noisy driving at 1 kHz, and prints how long each requirement took. Some of the
// windows hold over a million samples, so this would never finish if each were searched afresh.
#include <random>

#include "drivescore.hpp"
#include "timing.hpp"

using namespace drivescore;

int main() {
  const std::int64_t hour = 3'600'000, start = 1'800'000'000'000, lapse = 3'000'000;
  std::vector<std::int64_t> times;
  std::vector<double> hazard, brake, speed, flicker;
  std::mt19937 random(1);
  auto noise = [&] { return random() / 4294967296.0; };

  // Each minute starts with a hazard of 10 s. The driver reacts in 1 s, except at the lapse.
  for (std::int64_t now = 0; now <= hour + 30'000; now++) {
    std::int64_t since = now % 60'000;
    bool is_reacting = since >= (now - since == lapse ? 2001 : 1000) && since < 10'000;
    times.push_back(start + now);
    hazard.push_back(since < 10'000);
    brake.push_back((is_reacting ? 0.7 : 0) + noise() / 10);
    speed.push_back((is_reacting ? 5 : 20) + noise());
    flicker.push_back(now % 2);
  }

  Recording run{times,
                {{"hazard", hazard}, {"brake", brake}, {"speed", speed}, {"flicker", flicker}}};
  auto check = [&](const char *text, Verdict verdict, std::int64_t at_ms) {
    Outcome outcome = in_good_time(text, [&] { return Requirement(text).evaluate(run); });
    EXPECT_ABOUT(outcome.verdict == verdict && outcome.decision->at_ms == start + at_ms, text);
  };

  check("always[0, 3600s] (speed < 22)", Verdict::passed, hour);
  check("always[0, 1800s] (eventually[0, 1800s] (speed < 8))", Verdict::passed, 1'801'000);
  check("always (hazard implies eventually[0, 2s] (brake > 0.5 and speed < 8 until not hazard))",
        Verdict::failed, lapse + 2000);
  check("always[0, 3600s] (flicker until not flicker)", Verdict::passed, hour);
}
