// A toy simulator. It records three drivers meeting the same hazard, and scores each run. Then
// it records one driver meeting five, and scores each of those.
#include <algorithm>
#include <iomanip>
#include <iostream>

#include "drivescore.hpp"

static const char braking_for_hazards[] = R"(
  # Brake within two seconds of a hazard. Be slow within five, and stay slow until it clears.
  always[0, end] (
    hazard implies (
      eventually[0, 2s] (brake > 0.3 or speed <= 8)
      and eventually[0, 5s] (speed <= 8 until not hazard)
    )
  )
)";

struct Drive {
  std::vector<std::int64_t> times_ms;
  std::vector<double> hazard, brake, speed;
};

// The car does 20 m/s, and there's a hazard from 3 s to 12 s of every 30 s. The driver has a
// reaction time for each. It's sampled at 50 Hz.
static Drive simulate(const std::vector<std::int64_t> &reactions_ms, std::int64_t length_ms) {
  Drive drive;
  double speed = 20;
  for (std::int64_t now = 0; now <= length_ms; now += 20) {
    std::int64_t into_lap = now % 30000, reaction_ms = reactions_ms.at(now / 30000);
    bool hazard = 3000 <= into_lap && into_lap < 12000;
    double brake = hazard && into_lap >= 3000 + reaction_ms && speed > 5 ? 0.8 : 0;
    drive.times_ms.push_back(now);
    drive.hazard.push_back(hazard);
    drive.brake.push_back(brake);
    drive.speed.push_back(speed);
    speed = std::min(20.0, speed + 0.02 * (hazard ? -8 * brake : 2));
  }
  return drive;
}

static void print(const drivescore::Evidence &evidence, const Drive &drive) {
  std::cout << evidence.condition << " was " << (evidence.is_met ? "true" : "false") << " at "
            << drive.times_ms[evidence.first_sample];
  if (evidence.last_sample != evidence.first_sample) {
    std::cout << " to " << drive.times_ms[evidence.last_sample];
  }
  std::cout << " ms\n";
}

static void score(const drivescore::Requirement &requirement, const char *name, const Drive &drive) {
  drivescore::Outcome outcome = requirement.evaluate(
      {drive.times_ms, {{"hazard", drive.hazard}, {"brake", drive.brake}, {"speed", drive.speed}}});

  std::cout << name << ": ";
  switch (outcome.verdict) {
    case drivescore::Verdict::undecided:
      std::cout << "undecided\n";
      break;
    case drivescore::Verdict::passed:
      std::cout << "passed by " << outcome.decision->margin << "\n  closest call: ";
      print(outcome.decision->margin_sample, drive);
      break;
    case drivescore::Verdict::failed:
      std::cout << "failed at " << outcome.decision->at_ms << " ms, with a margin of "
                << outcome.decision->margin << "\n";
      for (const drivescore::Evidence &evidence : outcome.decision->samples) {
        std::cout << "  ";
        print(evidence, drive);
      }
      break;
  }
}

static std::string describe(const drivescore::Reaction &reaction) {
  if (reaction.ms) return std::to_string(*reaction.ms);
  return reaction.kind == drivescore::Reaction::Kind::none ? "none" : "unknown";
}

// Both kinds of verdict list their cases in this order.
static const char *const verdict_names[] = {"passed", "failed", "undecided", "untested"};

static void print(const drivescore::Scorecard &card) {
  using std::setw;
  std::cout << "\nevent  began (ms)  reaction (ms)    verdict  at (ms)  margin\n";
  for (std::size_t i = 0; i < card.events.size(); i++) {
    const drivescore::Event &event = card.events[i];
    std::cout << setw(5) << i + 1 << setw(12) << event.time_ms << setw(15)
              << (event.reaction ? describe(*event.reaction) : "") << setw(11)
              << verdict_names[int(event.outcome.verdict)];
    if (const auto &decision = event.outcome.decision) {
      std::cout << setw(9) << decision->at_ms << setw(8) << decision->margin;
    }
    std::cout << (event.is_under_way ? "  already under way" : "")
              << (card.worst == i ? "  worst" : "") << "\n";
  }
  std::cout << "run " << verdict_names[int(card.verdict)] << ": " << card.passed << " passed, "
            << card.failed << " failed, " << card.undecided << " undecided\n";
}

int main() {
  drivescore::Requirement requirement(braking_for_hazards);
  score(requirement, "alert driver", simulate({700}, 20000));
  score(requirement, "distracted driver", simulate({2400}, 20000));
  score(requirement, "recording cut short", simulate({700}, 9000));

  drivescore::Study study("hazard", "eventually[0, 2s] (brake > 0.3)", 500,
                          drivescore::Response("brake > 0.3", 5000));
  Drive drive = simulate({700, 1240, 2400, 8000, 1500}, 124000);
  print(study.evaluate({drive.times_ms, {{"hazard", drive.hazard}, {"brake", drive.brake}}}));
}
