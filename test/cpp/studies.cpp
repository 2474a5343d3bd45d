// Tests studies, as a C++ program sees them.
#include <thread>

#include "check.hpp"
#include "drives.hpp"

using namespace one_hazard;

static Recording three_hazards() {
  static const std::vector<std::int64_t> times_ms{0,     1000,  1400,  3000, 10000,
                                                  12100, 14000, 20000, 20200};
  static const std::vector<double> hazards{0, 1, 1, 0, 1, 1, 0, 1, 1};
  static const std::vector<double> brake{0, 0, 0.75, 0, 0.25, 1, 0, 0, 0};
  return {times_ms, {{"hazard", hazards}, {"brake", brake}}};
}

static void a_study_scores_each_event() {
  Scorecard card = braking_study().evaluate(three_hazards());
  EXPECT(card.events.size() == 3);
  EXPECT(card.verdict == RunVerdict::failed && card.worst == 1u);

  const Event &first = card.events[0], &second = card.events[1], &third = card.events[2];
  EXPECT(first.first_sample == 1 && first.time_ms == 1000 && !first.is_under_way);
  EXPECT(first.outcome.verdict == Verdict::passed && first.outcome.decision->at_ms == 1400);
  EXPECT(first.reaction->kind == Reaction::Kind::measured && first.reaction->ms == 400);
  EXPECT(second.outcome.verdict == Verdict::failed && second.outcome.decision->margin == -0.25);
  EXPECT(is(second.outcome.decision->samples.at(0), "brake > 0.5", false, 4, 4));
  EXPECT(third.outcome.verdict == Verdict::undecided && !third.outcome.decision);
  EXPECT(third.reaction->kind == Reaction::Kind::unknown && !third.reaction->ms);

  Reaction too_slow = *braking_study(0, 2099).evaluate(three_hazards()).events[1].reaction;
  EXPECT(too_slow.kind == Reaction::Kind::none && !too_slow.ms);
  EXPECT(braking_study(7000).evaluate(three_hazards()).events.size() == 2);
}

static void a_run_has_one_of_four_verdicts() {
  auto score = [](const char *trigger, const char *requirement) {
    return Study(trigger, requirement).evaluate(three_hazards());
  };
  EXPECT(sums_up(score("hazard", "brake < 1"), RunVerdict::passed, 3, 0, 0));
  EXPECT(sums_up(score("hazard", "brake > 0"), RunVerdict::failed, 1, 2, 0));
  EXPECT(sums_up(score("hazard", "eventually (brake > 0)"), RunVerdict::undecided, 2, 0, 1));
  EXPECT(sums_up(score("brake > 1", "hazard"), RunVerdict::untested, 0, 0, 0));

  Event event = score("not hazard", "hazard").events.at(0);
  EXPECT(event.is_under_way && !event.reaction);
}

static void a_study_ignores_blips() {
  const Recording run = short_drive();
  Scorecard card = braking_study(0, 5000, 200).evaluate(run);
  EXPECT(sums_up(card, RunVerdict::passed, 1, 0, 0) && card.blips == 1);
  EXPECT(card.events.at(0).time_ms == 5000 && card.events.at(0).reaction->ms == 400);

  card = Study("hazard", braking_in_time).evaluate(run);
  EXPECT(sums_up(card, RunVerdict::failed, 1, 1, 0) && card.blips == 0);
}

static void a_stretch_that_is_cut_off_is_a_possible_event() {
  Scorecard card = braking_study(0, 5000, 202).evaluate(three_hazards());
  EXPECT(sums_up(card, RunVerdict::failed, 1, 1, 0) && card.blips == 0);
  EXPECT(card.possible_event && card.possible_event->time_ms == 20000);
  EXPECT(card.possible_event->outcome.verdict == Verdict::undecided);
  EXPECT(!braking_study(0, 5000, 201).evaluate(three_hazards()).possible_event);
}

static void a_bad_study_throws() {
  using Part = BadStudy::Part;
  auto error = thrown_by<BadStudy>([] { Study("hazard and eventually[0, 1s] (near)", "a"); });
  EXPECT(error.part == Part::trigger && error.line == 1 && error.column == 12);
  EXPECT(error.what() == std::string("bad trigger, at line 1, column 12: a trigger or a response "
                                     "can't use `eventually`"));
  error = thrown_by<BadStudy>([] { Study("a", "a and\n  or b"); });
  EXPECT(error.part == Part::requirement && error.line == 2 && error.column == 3);
  error = thrown_by<BadStudy>([] { Study("a", "a", 0, Response("brake >", 5000)); });
  EXPECT(error.part == Part::response && error.line == 1 && error.column == 8);
  EXPECT(thrown_by<BadStudy>([] { Study("a", "a", 0, Response("", 1)); }).part == Part::response);
  EXPECT(thrown_by<BadStudy>([] { braking_study(-1); }).part == Part::quiet_time);
  EXPECT(thrown_by<BadStudy>([] { braking_study(0, -1); }).part == Part::limit);
  error = thrown_by<BadStudy>([] { braking_study(0, 5000, -1); });
  EXPECT(error.part == Part::shortest_time && error.line == 0 && error.column == 0);
  EXPECT(error.what() == std::string("the shortest time can't be negative"));

  Study steering("hazard", braking_in_time, 0, Response("steer > 0.1", 5000));
  auto refusal = thrown_by<BadRecording>([&] { steering.evaluate(three_hazards()); });
  EXPECT(refusal.what() == std::string("the recording has no signal named steer"));
}

static void threads_share_a_study() {
  std::optional<Study> study;
  std::thread([&] { study = braking_study(); }).join();
  std::vector<std::thread> threads;
  for (int i = 0; i < 4; i++) {
    threads.emplace_back([&] {
      for (int round = 0; round < 2000; round++) {
        EXPECT(study->evaluate(three_hazards()).events.at(1).reaction->ms == 2100);
        EXPECT(study->evaluate(drive(on_time)).verdict == RunVerdict::passed);
      }
    });
  }
  for (std::thread &thread : threads) thread.join();
}

int main() {
  a_study_scores_each_event();
  a_run_has_one_of_four_verdicts();
  a_study_ignores_blips();
  a_stretch_that_is_cut_off_is_a_possible_event();
  a_bad_study_throws();
  threads_share_a_study();
}
