// Tests scoring a whole run, as a C++ program sees it.
#include <cmath>
#include <thread>

#include "check.hpp"
#include "drives.hpp"

using namespace one_hazard;

static void a_pass_has_a_positive_margin() {
  Outcome outcome = Requirement(always_braking).evaluate(drive(on_time));
  EXPECT(outcome.verdict == Verdict::passed);
  EXPECT(outcome.decision->margin == 0.25);
  EXPECT(is(outcome.decision->margin_sample, "brake > 0.5", true, 3, 3));
}

static void a_failure_has_its_moment_and_its_samples() {
  Outcome outcome = Requirement(always_braking).evaluate(drive(late));
  EXPECT(outcome.verdict == Verdict::failed);
  EXPECT(outcome.decision->margin == -0.25);
  EXPECT(outcome.decision->at_ms == 3000);
  EXPECT(outcome.decision->samples.size() == 2);
  EXPECT(is(outcome.decision->samples[0], "hazard", true, 1, 1));
  EXPECT(is(outcome.decision->samples[1], "brake > 0.5", false, 1, 3));
}

static void a_short_or_empty_recording_is_undecided() {
  for (std::size_t count : {0, 3}) {
    Recording start{{times.data(), count},
                    {{"hazard", {hazard.data(), count}}, {"brake", {late.data(), count}}}};
    Outcome outcome = Requirement(always_braking).evaluate(start);
    EXPECT(outcome.verdict == Verdict::undecided && !outcome.decision);
  }

  std::vector<std::int64_t> no_times;
  std::vector<double> no_values;
  EXPECT(Requirement("a").evaluate({no_times, {{"a", no_values}}}).verdict == Verdict::undecided);
}

static void bad_input_throws() {
  auto error = thrown_by<ParseError>([] { Requirement("hazard and\n always[0, 0.5] (slow)"); });
  EXPECT(error.line == 2 && error.column == 12);
  EXPECT(error.what() == std::string("a time has to be a whole number of milliseconds"));
  thrown_by<ParseError>([] { Requirement(std::string_view{}); });

  std::vector<double> broken{0, 0, NAN, 0, 0, 0};
  auto refusal =
      thrown_by<BadRecording>([&] { Requirement(always_braking).evaluate(drive(broken)); });
  EXPECT(refusal.what() == std::string("brake is NaN at sample 2"));
  thrown_by<BadRecording>([] { Requirement(always_braking).evaluate({times, {}}); });
}

template <class T>
void take_view(View<T>);

// Whether this can be written where a View of T is expected.
#define IS_A_VIEW(T, ...) \
  compiles<T>([](auto item) -> decltype(take_view<decltype(item)>(__VA_ARGS__)) {})

template <class T>
static void a_view_is_only_of_an_array_that_the_caller_keeps() {
  static std::vector<T> kept{0, 1};
  EXPECT(IS_A_VIEW(T, kept));
  EXPECT(IS_A_VIEW(T, {kept.data(), kept.size()}));
  EXPECT(IS_A_VIEW(T, {kept.data(), 0}));
  EXPECT(IS_A_VIEW(T, {nullptr, 0}));

  EXPECT(!IS_A_VIEW(T, std::vector<T>{0, 1}));
  EXPECT(!IS_A_VIEW(T, {}));
  EXPECT(!IS_A_VIEW(T, {0}));
  EXPECT(!IS_A_VIEW(T, {0, 0}));
  EXPECT(!IS_A_VIEW(T, {0, 1000}));
  EXPECT(!IS_A_VIEW(T, {0L, 1L}));
  EXPECT(!IS_A_VIEW(T, {0, kept.size()}));
  EXPECT(!IS_A_VIEW(T, {0, kept[1]}));
  EXPECT(!IS_A_VIEW(T, {1, 0}));
  EXPECT(!IS_A_VIEW(T, {0, 1, 2}));
}

static void threads_share_a_requirement() {
  const Requirement requirement(always_braking);
  std::vector<std::thread> threads;
  for (int i = 0; i < 4; i++) {
    threads.emplace_back([requirement] {
      for (int round = 0; round < 2000; round++) {
        EXPECT(requirement.evaluate(drive(on_time)).decision->margin == 0.25);
        EXPECT(requirement.evaluate(drive(late)).decision->at_ms == 3000);
      }
    });
  }
  for (std::thread &thread : threads) thread.join();
}

static void a_requirement_outlives_the_thread_that_compiled_it() {
  std::optional<Requirement> requirement;
  std::thread([&] { requirement.emplace(always_braking); }).join();
  EXPECT(requirement->evaluate(drive(late)).decision->at_ms == 3000);
}

int main() {
  a_pass_has_a_positive_margin();
  a_failure_has_its_moment_and_its_samples();
  a_short_or_empty_recording_is_undecided();
  bad_input_throws();
  a_view_is_only_of_an_array_that_the_caller_keeps<double>();
  a_view_is_only_of_an_array_that_the_caller_keeps<std::int64_t>();
  threads_share_a_requirement();
  a_requirement_outlives_the_thread_that_compiled_it();
}
