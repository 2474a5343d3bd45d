// Tests the library as a C++ program sees it.
#include <pthread.h>

#include <cmath>
#include <cstdio>
#include <cstdlib>
#include <thread>
#include <type_traits>

#include "drivescore.hpp"

using namespace drivescore;

#define EXPECT(condition) expect(condition, #condition, __LINE__)

static void expect(bool holds, const char *text, int line) {
  if (holds) return;
  std::fprintf(stderr, "tests.cpp:%d: failed: %s\n", line, text);
  std::exit(1);
}

template <class Error, class Call>
static Error thrown_by(Call call) {
  try {
    call();
  } catch (const Error &error) {
    return error;
  }
  std::fputs("tests.cpp: a call that should have thrown didn't\n", stderr);
  std::exit(1);
}

static bool is(const Evidence &evidence, const char *condition, bool is_met, std::size_t first,
               std::size_t last) {
  return evidence.condition == condition && evidence.is_met == is_met &&
         evidence.first_sample == first && evidence.last_sample == last;
}

static const char braking[] = "always[0, end] (hazard implies eventually[0, 2s] (brake > 0.5))";
static const std::vector<std::int64_t> times{0, 1000, 2000, 3000, 3001, 5000};
static const std::vector<double> hazard{0, 1, 1, 0, 0, 0};
static const std::vector<double> on_time{0, 0, 0, 0.75, 0.75, 0};
static const std::vector<double> late{0, 0, 0.25, 0, 1, 0};

static Recording drive(View<double> brake) {
  return {times, {{"hazard", hazard}, {"brake", brake}}};
}

static void a_pass_has_a_positive_margin() {
  Outcome outcome = Requirement(braking).evaluate(drive(on_time));
  EXPECT(outcome.verdict == Verdict::passed);
  EXPECT(outcome.decision->margin == 0.25);
  EXPECT(is(outcome.decision->margin_sample, "brake > 0.5", true, 3, 3));
}

static void a_failure_has_its_moment_and_its_samples() {
  Outcome outcome = Requirement(braking).evaluate(drive(late));
  EXPECT(outcome.verdict == Verdict::failed);
  EXPECT(outcome.decision->margin == -0.25);
  EXPECT(outcome.decision->at_ms == 3000);
  EXPECT(outcome.decision->samples.size() == 2);
  EXPECT(is(outcome.decision->samples[0], "hazard", true, 1, 1));
  EXPECT(is(outcome.decision->samples[1], "brake > 0.5", false, 1, 3));
}

static void a_short_or_empty_recording_is_undecided() {
  for (std::size_t count : {0, 3}) {
    Recording start{{times.data(), count},
                    {{"hazard", {hazard.data(), count}}, {"brake", {late.data(), count}}}};
    Outcome outcome = Requirement(braking).evaluate(start);
    EXPECT(outcome.verdict == Verdict::undecided && !outcome.decision);
  }

  std::vector<std::int64_t> no_times;
  std::vector<double> no_values;
  EXPECT(Requirement("a").evaluate({no_times, {{"a", no_values}}}).verdict == Verdict::undecided);
}

static void bad_input_throws() {
  auto error = thrown_by<ParseError>([] { Requirement("hazard and\n always[0, 0.5] (slow)"); });
  EXPECT(error.line == 2 && error.column == 12);
  EXPECT(error.what() == std::string("a time has to be a whole number of milliseconds"));
  thrown_by<ParseError>([] { Requirement(std::string_view{}); });
  thrown_by<std::runtime_error>([] { Requirement("caf\xe9 > 1"); });

  std::vector<double> broken{0, 0, NAN, 0, 0, 0};
  auto refusal = thrown_by<BadRecording>([&] { Requirement(braking).evaluate(drive(broken)); });
  EXPECT(refusal.what() == std::string("brake is NaN at sample 2"));
  thrown_by<BadRecording>([] { Requirement(braking).evaluate({times, {}}); });
}

template <class T>
void take_view(View<T>);

template <class T, class Call>
static bool compiles(Call) {
  return std::is_invocable_v<Call, T>;
}

// Whether this can be written where a View of T is expected.
#define IS_A_VIEW(T, ...) \
  compiles<T>([](auto item) -> decltype(take_view<decltype(item)>(__VA_ARGS__)) {})

template <class T>
static void a_view_is_only_of_an_array_that_the_caller_keeps() {
  static std::vector<T> kept{0, 1};
  EXPECT(IS_A_VIEW(T, kept));
  EXPECT(IS_A_VIEW(T, {kept.data(), kept.size()}));
  EXPECT(IS_A_VIEW(T, {kept.data(), 0}));
  EXPECT(IS_A_VIEW(T, {nullptr, 0}));

  EXPECT(!IS_A_VIEW(T, std::vector<T>{0, 1}));
  EXPECT(!IS_A_VIEW(T, {}));
  EXPECT(!IS_A_VIEW(T, {0}));
  EXPECT(!IS_A_VIEW(T, {0, 0}));
  EXPECT(!IS_A_VIEW(T, {0, 1000}));
  EXPECT(!IS_A_VIEW(T, {0L, 1L}));
  EXPECT(!IS_A_VIEW(T, {0, kept.size()}));
  EXPECT(!IS_A_VIEW(T, {0, kept[1]}));
  EXPECT(!IS_A_VIEW(T, {1, 0}));
  EXPECT(!IS_A_VIEW(T, {0, 1, 2}));
}

static void threads_share_a_requirement() {
  const Requirement requirement(braking);
  std::vector<std::thread> threads;
  for (int i = 0; i < 4; i++) {
    threads.emplace_back([requirement] {
      for (int round = 0; round < 2000; round++) {
        EXPECT(requirement.evaluate(drive(on_time)).decision->margin == 0.25);
        EXPECT(requirement.evaluate(drive(late)).decision->at_ms == 3000);
      }
    });
  }
  for (std::thread &thread : threads) thread.join();
}

static void a_requirement_outlives_the_thread_that_compiled_it() {
  std::optional<Requirement> requirement;
  std::thread([&] { requirement.emplace(braking); }).join();
  EXPECT(requirement->evaluate(drive(late)).decision->at_ms == 3000);
}

static void *score_the_deepest_requirement(void *) {
  std::string text;
  for (int i = 0; i < 99; i++) {
    text += "hazard implies brake > 9 or hazard and brake < 8 until always[0, 1] (";
  }
  text += "brake < 7" + std::string(99, ')');
  Recording run{{times.data() + 1, 2},
                {{"hazard", {hazard.data() + 1, 2}}, {"brake", {late.data() + 1, 2}}}};
  EXPECT(Requirement(text).evaluate(run).verdict == Verdict::passed);
  return nullptr;
}

static void run_with_stack(std::size_t bytes, void *(*task)(void *)) {
  pthread_attr_t attributes;
  pthread_t thread;
  pthread_attr_init(&attributes);
  pthread_attr_setstacksize(&attributes, bytes);
  EXPECT(pthread_create(&thread, &attributes, task, nullptr) == 0);
  pthread_join(thread, nullptr);
  pthread_attr_destroy(&attributes);
}

static void the_deepest_requirement_fits_a_small_stack() {
  run_with_stack(512 << 10, score_the_deepest_requirement);
}

static void running_out_of_stack_throws() {
  run_with_stack(128 << 10, [](void *) -> void * {
    thrown_by<std::runtime_error>([] { score_the_deepest_requirement(nullptr); });
    EXPECT(Requirement(braking).evaluate(drive(late)).verdict == Verdict::failed);
    return nullptr;
  });
}

int main() {
  a_pass_has_a_positive_margin();
  a_failure_has_its_moment_and_its_samples();
  a_short_or_empty_recording_is_undecided();
  bad_input_throws();
  a_view_is_only_of_an_array_that_the_caller_keeps<double>();
  a_view_is_only_of_an_array_that_the_caller_keeps<std::int64_t>();
  threads_share_a_requirement();
  a_requirement_outlives_the_thread_that_compiled_it();
  running_out_of_stack_throws();  // If it came later, glibc would reuse the next one's stack.
  the_deepest_requirement_fits_a_small_stack();
}
