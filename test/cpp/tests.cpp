// Tests the library as a C++ program sees it.
#include <pthread.h>

#include <algorithm>
#include <atomic>
#include <cmath>
#include <limits>
#include <random>
#include <thread>

#include "check.hpp"
#include "drivescore.hpp"

using namespace drivescore;

static bool is(const Evidence &evidence, const char *condition, bool is_met, std::size_t first,
               std::size_t last) {
  return evidence.condition == condition && evidence.is_met == is_met &&
         evidence.first_sample == first && evidence.last_sample == last;
}

static const char braking[] = "always[0, end] (hazard implies eventually[0, 2s] (brake > 0.5))";
static const std::vector<std::int64_t> times{0, 1000, 2000, 3000, 3001, 5000};
static const std::vector<double> hazard{0, 1, 1, 0, 0, 0};
static const std::vector<double> on_time{0, 0, 0, 0.75, 0.75, 0};
static const std::vector<double> late{0, 0, 0.25, 0, 1, 0};

static Recording drive(View<double> brake) {
  return {times, {{"hazard", hazard}, {"brake", brake}}};
}

static void a_pass_has_a_positive_margin() {
  Outcome outcome = Requirement(braking).evaluate(drive(on_time));
  EXPECT(outcome.verdict == Verdict::passed);
  EXPECT(outcome.decision->margin == 0.25);
  EXPECT(is(outcome.decision->margin_sample, "brake > 0.5", true, 3, 3));
}

static void a_failure_has_its_moment_and_its_samples() {
  Outcome outcome = Requirement(braking).evaluate(drive(late));
  EXPECT(outcome.verdict == Verdict::failed);
  EXPECT(outcome.decision->margin == -0.25);
  EXPECT(outcome.decision->at_ms == 3000);
  EXPECT(outcome.decision->samples.size() == 2);
  EXPECT(is(outcome.decision->samples[0], "hazard", true, 1, 1));
  EXPECT(is(outcome.decision->samples[1], "brake > 0.5", false, 1, 3));
}

static void a_short_or_empty_recording_is_undecided() {
  for (std::size_t count : {0, 3}) {
    Recording start{{times.data(), count},
                    {{"hazard", {hazard.data(), count}}, {"brake", {late.data(), count}}}};
    Outcome outcome = Requirement(braking).evaluate(start);
    EXPECT(outcome.verdict == Verdict::undecided && !outcome.decision);
  }

  std::vector<std::int64_t> no_times;
  std::vector<double> no_values;
  EXPECT(Requirement("a").evaluate({no_times, {{"a", no_values}}}).verdict == Verdict::undecided);
}

static void bad_input_throws() {
  auto error = thrown_by<ParseError>([] { Requirement("hazard and\n always[0, 0.5] (slow)"); });
  EXPECT(error.line == 2 && error.column == 12);
  EXPECT(error.what() == std::string("a time has to be a whole number of milliseconds"));
  thrown_by<ParseError>([] { Requirement(std::string_view{}); });
  thrown_by<ParseError>([] { Requirement("caf\xe9 > 1"); });

  std::vector<double> broken{0, 0, NAN, 0, 0, 0};
  auto refusal = thrown_by<BadRecording>([&] { Requirement(braking).evaluate(drive(broken)); });
  EXPECT(refusal.what() == std::string("brake is NaN at sample 2"));
  thrown_by<BadRecording>([] { Requirement(braking).evaluate({times, {}}); });
}

template <class T>
void take_view(View<T>);

// Whether this can be written where a View of T is expected.
#define IS_A_VIEW(T, ...) \
  compiles<T>([](auto item) -> decltype(take_view<decltype(item)>(__VA_ARGS__)) {})

template <class T>
static void a_view_is_only_of_an_array_that_the_caller_keeps() {
  static std::vector<T> kept{0, 1};
  EXPECT(IS_A_VIEW(T, kept));
  EXPECT(IS_A_VIEW(T, {kept.data(), kept.size()}));
  EXPECT(IS_A_VIEW(T, {kept.data(), 0}));
  EXPECT(IS_A_VIEW(T, {nullptr, 0}));

  EXPECT(!IS_A_VIEW(T, std::vector<T>{0, 1}));
  EXPECT(!IS_A_VIEW(T, {}));
  EXPECT(!IS_A_VIEW(T, {0}));
  EXPECT(!IS_A_VIEW(T, {0, 0}));
  EXPECT(!IS_A_VIEW(T, {0, 1000}));
  EXPECT(!IS_A_VIEW(T, {0L, 1L}));
  EXPECT(!IS_A_VIEW(T, {0, kept.size()}));
  EXPECT(!IS_A_VIEW(T, {0, kept[1]}));
  EXPECT(!IS_A_VIEW(T, {1, 0}));
  EXPECT(!IS_A_VIEW(T, {0, 1, 2}));
}

static void threads_share_a_requirement() {
  const Requirement requirement(braking);
  std::vector<std::thread> threads;
  for (int i = 0; i < 4; i++) {
    threads.emplace_back([requirement] {
      for (int round = 0; round < 2000; round++) {
        EXPECT(requirement.evaluate(drive(on_time)).decision->margin == 0.25);
        EXPECT(requirement.evaluate(drive(late)).decision->at_ms == 3000);
      }
    });
  }
  for (std::thread &thread : threads) thread.join();
}

static void a_requirement_outlives_the_thread_that_compiled_it() {
  std::optional<Requirement> requirement;
  std::thread([&] { requirement.emplace(braking); }).join();
  EXPECT(requirement->evaluate(drive(late)).decision->at_ms == 3000);
}

static const char braking_in_time[] = "eventually[0, 2s] (brake > 0.5)";

static Study braking_study(std::int64_t limit_ms = 5000, std::int64_t quiet_ms = 0,
                           std::int64_t shortest_ms = 0) {
  return Study("hazard", braking_in_time, quiet_ms, Response("brake > 0.5", limit_ms), shortest_ms);
}

static Recording three_hazards() {
  static const std::vector<std::int64_t> times_ms{0,     1000,  1400,  3000, 10000,
                                                  12100, 14000, 20000, 20200};
  static const std::vector<double> hazards{0, 1, 1, 0, 1, 1, 0, 1, 1};
  static const std::vector<double> brake{0, 0, 0.75, 0, 0.25, 1, 0, 0, 0};
  return {times_ms, {{"hazard", hazards}, {"brake", brake}}};
}

static void a_study_scores_each_event() {
  Scorecard card = braking_study().evaluate(three_hazards());
  EXPECT(card.events.size() == 3);
  EXPECT(card.verdict == RunVerdict::failed && card.worst == 1u);

  const Event &first = card.events[0], &second = card.events[1], &third = card.events[2];
  EXPECT(first.first_sample == 1 && first.time_ms == 1000 && !first.is_under_way);
  EXPECT(first.outcome.verdict == Verdict::passed && first.outcome.decision->at_ms == 1400);
  EXPECT(first.reaction->kind == Reaction::Kind::measured && first.reaction->ms == 400);
  EXPECT(second.outcome.verdict == Verdict::failed && second.outcome.decision->margin == -0.25);
  EXPECT(is(second.outcome.decision->samples.at(0), "brake > 0.5", false, 4, 4));
  EXPECT(third.outcome.verdict == Verdict::undecided && !third.outcome.decision);
  EXPECT(third.reaction->kind == Reaction::Kind::unknown && !third.reaction->ms);

  Reaction too_slow = *braking_study(2099).evaluate(three_hazards()).events[1].reaction;
  EXPECT(too_slow.kind == Reaction::Kind::none && !too_slow.ms);
  EXPECT(braking_study(5000, 7000).evaluate(three_hazards()).events.size() == 2);
}

static bool sums_up(const Scorecard &card, RunVerdict verdict, std::size_t passed,
                    std::size_t failed, std::size_t undecided) {
  return card.verdict == verdict && card.passed == passed && card.failed == failed &&
         card.undecided == undecided && card.worst.has_value() == (passed + failed > 0);
}

static void a_run_has_one_of_four_verdicts() {
  auto score = [](const char *trigger, const char *requirement) {
    return Study(trigger, requirement).evaluate(three_hazards());
  };
  EXPECT(sums_up(score("hazard", "brake < 1"), RunVerdict::passed, 3, 0, 0));
  EXPECT(sums_up(score("hazard", "brake > 0"), RunVerdict::failed, 1, 2, 0));
  EXPECT(sums_up(score("hazard", "eventually (brake > 0)"), RunVerdict::undecided, 2, 0, 1));
  EXPECT(sums_up(score("brake > 1", "hazard"), RunVerdict::untested, 0, 0, 0));

  Event event = score("not hazard", "hazard").events.at(0);
  EXPECT(event.is_under_way && !event.reaction);
}

// It has a hazard of 20 ms, and then a real one.
static Recording short_drive() {
  static const std::vector<std::int64_t> times_ms{0, 1000, 1020, 5000, 5400, 9000};
  static const std::vector<double> hazards{0, 1, 0, 1, 1, 0}, brake{0, 0, 0, 0, 0.75, 0};
  return {times_ms, {{"hazard", hazards}, {"brake", brake}}};
}

static void a_study_ignores_blips() {
  const Recording run = short_drive();
  Scorecard card = braking_study(5000, 0, 200).evaluate(run);
  EXPECT(sums_up(card, RunVerdict::passed, 1, 0, 0) && card.blips == 1);
  EXPECT(card.events.at(0).time_ms == 5000 && card.events.at(0).reaction->ms == 400);

  card = Study("hazard", braking_in_time).evaluate(run);
  EXPECT(sums_up(card, RunVerdict::failed, 1, 1, 0) && card.blips == 0);
}

// Whether this is what the braking study, with a shortest time of 200, makes of the short drive.
static bool is_short_drive(const Scorecard &card) {
  if (!sums_up(card, RunVerdict::passed, 1, 0, 0) || card.blips != 1) return false;
  const Event &event = card.events.at(0);
  return event.time_ms == 5000 && event.outcome.decision->at_ms == 5400 &&
         event.outcome.decision->margin == 0.25 && event.reaction->ms == 400;
}

template <class T>
static void times_may_be_integers() {
  Study study("hazard", braking_in_time, T(500), Response("brake > 0.5", T(2500)), T(200));
  EXPECT(is_short_drive(study.evaluate(short_drive())));
}

// Whether this builds, when `time` is a T.
#define BUILDS(T, ...) compiles<T>([](auto &&time) -> decltype(void(__VA_ARGS__)) {})

// Each way of giving a study a time builds with a T, or none of them does.
template <class T>
static void is_a_time(bool is_taken) {
  static Response response("a", 0);
  EXPECT(BUILDS(T, Study("a", "a", time)) == is_taken);
  EXPECT(BUILDS(T, Study("a", "a", 0, std::nullopt, time)) == is_taken);
  EXPECT(BUILDS(T, Study("a", "a", 0, {{"a", time}})) == is_taken);
  EXPECT(BUILDS(T, Response("a", time)) == is_taken);
  EXPECT(BUILDS(T, response.limit_ms = time) == is_taken);
  EXPECT(BUILDS(T, response.limit_ms += time) == is_taken);
  EXPECT(BUILDS(T, response.limit_ms -= time) == is_taken);
  EXPECT(BUILDS(T, response.limit_ms *= time) == is_taken);
  EXPECT(BUILDS(T, response.limit_ms /= time) == is_taken);
}

// A number that's wrapped, as a setting often is.
template <class T>
struct Setting {
  operator T() const { return 0; }
};

template <class... T>
static void are_times(bool is_taken) {
  (is_a_time<T>(is_taken), ...);
  (is_a_time<const T &>(is_taken), ...);
  (is_a_time<Setting<T>>(is_taken), ...);
  (is_a_time<std::atomic<T> &>(is_taken), ...);
}

static void only_whole_numbers_are_times() {
  enum Preset { half_a_second = 500 };
  are_times<float, double, long double>(false);
  are_times<short, int, unsigned, long, unsigned long, long long, Preset>(true);
}

// The hazard lasts for `length`, when the driver brakes, and comes back after as long again.
template <class T>
static void is_used_exactly(T time, std::int64_t length) {
  const std::vector<std::int64_t> times_ms{0, 1, 1 + length, 1 + 2 * length};
  const std::vector<double> hazards{0, 1, 0, 1}, brake{0, 0, 1, 0};
  const Recording run{times_ms, {{"hazard", hazards}, {"brake", brake}}};
  const std::int64_t exact = std::int64_t(time);
  EXPECT(Study("hazard", "brake", time).evaluate(run).events.size() == (length >= exact ? 2 : 1));
  EXPECT(Study("hazard", "brake", 0, std::nullopt, time).evaluate(run).blips == (length < exact));
  Scorecard card = Study("hazard", "brake", 0, Response("brake", time)).evaluate(run);
  EXPECT(card.events.at(0).reaction->ms.has_value() == (length <= exact));
}

// Tries a time near each power of two that a T can hold, and its negative.
template <class T>
static void a_time_is_used_exactly_or_refused() {
  using Part = BadStudy::Part;
  auto is_refused = [](T time) {
    return thrown_by<BadStudy>([&] { Study("a", "a", time); }).part == Part::quiet_time &&
           thrown_by<BadStudy>([&] { Study("a", "a", 0, Response("a", time)); }).part ==
               Part::limit &&
           thrown_by<BadStudy>([&] { Study("a", "a", 0, {}, time); }).part == Part::shortest_time;
  };

  for (int bit = 0; bit < std::numeric_limits<T>::digits; bit++) {
    const T time = (T(1) << bit) + 1;
    if (std::numeric_limits<T>::is_signed) EXPECT(is_refused(-time));
    if (bit >= 63) {
      EXPECT(is_refused(time));
    } else {
      // A recording can't be as long as the longest times.
      const std::int64_t near = std::min(std::int64_t(time), std::int64_t(1) << 58);
      for (std::int64_t length : {near - 1, near, near + 1}) is_used_exactly(time, length);
    }
  }
}

static void a_limit_can_be_read_and_changed_like_an_integer() {
  Response response("brake > 0.5", {});
  response.limit_ms = 1000;
  response.limit_ms += 300;
  response.limit_ms *= 4;
  response.limit_ms -= 202;
  response.limit_ms /= 2;
  response.limit_ms++;
  EXPECT(response.limit_ms == 2500 && std::to_string(response.limit_ms) == "2500");
  EXPECT((response.text.empty() ? 0 : response.limit_ms) == 2500);
  Study study("hazard", braking_in_time, response.limit_ms / 5, response, {200});
  EXPECT(is_short_drive(study.evaluate(short_drive())));
}

static void a_stretch_that_is_cut_off_is_a_possible_event() {
  Scorecard card = braking_study(5000, 0, 202).evaluate(three_hazards());
  EXPECT(sums_up(card, RunVerdict::failed, 1, 1, 0) && card.blips == 0);
  EXPECT(card.possible_event && card.possible_event->time_ms == 20000);
  EXPECT(card.possible_event->outcome.verdict == Verdict::undecided);
  EXPECT(!braking_study(5000, 0, 201).evaluate(three_hazards()).possible_event);
}

static void a_bad_study_throws() {
  using Part = BadStudy::Part;
  auto error = thrown_by<BadStudy>([] { Study("hazard and eventually[0, 1s] (near)", "a"); });
  EXPECT(error.part == Part::trigger && error.line == 1 && error.column == 12);
  EXPECT(error.what() == std::string("bad trigger, at line 1, column 12: a trigger or a response "
                                     "can't use `eventually`"));
  error = thrown_by<BadStudy>([] { Study("a", "a and\n  or b"); });
  EXPECT(error.part == Part::requirement && error.line == 2 && error.column == 3);
  error = thrown_by<BadStudy>([] { Study("a", "a", 0, Response("brake >", 5000)); });
  EXPECT(error.part == Part::response && error.line == 1 && error.column == 8);
  EXPECT(thrown_by<BadStudy>([] { Study("a", "a", 0, Response("", 1)); }).part == Part::response);
  EXPECT(thrown_by<BadStudy>([] { braking_study(5000, -1); }).part == Part::quiet_time);
  EXPECT(thrown_by<BadStudy>([] { braking_study(-1); }).part == Part::limit);
  error = thrown_by<BadStudy>([] { braking_study(5000, 0, -1); });
  EXPECT(error.part == Part::shortest_time && error.line == 0 && error.column == 0);
  EXPECT(error.what() == std::string("the shortest time can't be negative"));
  thrown_by<BadStudy>([] { Study("a", "a", 0, Response("caf\xe9", 1)); });

  Study steering("hazard", braking_in_time, 0, Response("steer > 0.1", 5000));
  auto refusal = thrown_by<BadRecording>([&] { steering.evaluate(three_hazards()); });
  EXPECT(refusal.what() == std::string("the recording has no signal named steer"));
}

static void threads_share_a_study() {
  std::optional<Study> study;
  std::thread([&] { study = braking_study(); }).join();
  std::vector<std::thread> threads;
  for (int i = 0; i < 4; i++) {
    threads.emplace_back([&] {
      for (int round = 0; round < 2000; round++) {
        EXPECT(study->evaluate(three_hazards()).events.at(1).reaction->ms == 2100);
        EXPECT(study->evaluate(drive(on_time)).verdict == RunVerdict::passed);
      }
    });
  }
  for (std::thread &thread : threads) thread.join();
}

// Whether this is what braking_in_time makes of the whole short drive.
static bool is_short_drive(const Outcome &outcome) {
  return outcome.verdict == Verdict::failed && outcome.decision->at_ms == 2000 &&
         outcome.decision->margin == -0.5;
}

template <class T>
static void it_works_after_being_moved_from(T first, T third) {
  T second(std::move(first));
  EXPECT(is_short_drive(first.evaluate(short_drive())));
  third = std::move(second);
  EXPECT(is_short_drive(second.evaluate(short_drive())));
  EXPECT(is_short_drive(third.evaluate(short_drive())));
}

static bool mentions(const std::exception &error, const char *words) {
  return std::string(error.what()).find(words) != std::string::npos;
}

static void text_that_isnt_utf8_is_bad_text() {
  auto error = thrown_by<ParseError>([] { Requirement("speed <= 30 # 20 \xb0" "C"); });
  EXPECT(error.line == 1 && error.column == 18 && mentions(error, "UTF-8"));
  Requirement("speed <= 30 # 20 °C");

  const Response response("brake > 0.5\n# 5\xb0", 2500);
  auto refusal = thrown_by<BadStudy>([&] { Study("hazard", braking_in_time, 500, response); });
  EXPECT(refusal.part == BadStudy::Part::response && refusal.line == 2 && refusal.column == 4);
  EXPECT(mentions(refusal, "bad response") && mentions(refusal, "UTF-8"));
  refusal = thrown_by<BadStudy>([&] { Study("hazard", braking_in_time, -1, response); });
  EXPECT(refusal.part == BadStudy::Part::quiet_time);
}

static void a_byte_order_mark_is_named() {
  for (const char *text : {"\xef\xbb\xbfspeed <= 30", "\xff\xfes", "\xfe\xffs"}) {
    auto error = thrown_by<ParseError>([&] { Requirement{text}; });
    EXPECT(error.line == 1 && error.column == 1 && mentions(error, "byte-order mark"));
  }
}

static void a_signal_whose_name_isnt_utf8_is_ignored() {
  Recording run = short_drive();
  run.signals.push_back({"steer_\xb0", run.signals[0].values});
  EXPECT(is_short_drive(braking_study(2500, 500, 200).evaluate(run)));
  EXPECT(is_short_drive(Requirement(braking_in_time).evaluate(run)));
}

static double margin(const Outcome &outcome) { return outcome.decision->margin; }
static double margin(const Scorecard &card) { return margin(card.events.at(0).outcome); }

// Passes values around at random, and checks that each still scores as it would if every move had
// been a copy. `make` compiles a text, and the margin tells the texts apart.
template <class Make>
static void no_value_is_ever_left_empty(Make make) {
  using T = decltype(make(""));
  std::mt19937 random(1);
  std::vector<T> values;
  std::vector<double> margins;
  for (int round = 0; round < 500; round++) {
    values.push_back(make("brake < " + std::to_string(round)));
    margins.push_back(round);

    const std::size_t to = random() % values.size(), from = random() % values.size();
    switch (random() % 5) {
      case 0: values[to] = values[from]; break;
      case 1: values[to] = std::move(values[from]); break;
      case 2: values[to] = T(std::move(values[from])); break;
      case 3: values[to] = [held = std::move(values[from])] { return held; }(); break;
      default: std::move(&values[from], &values[from] + 1, &values[to]);
    }
    margins[to] = margins[from];
    if (values.size() > 6) {
      values.erase(values.begin());
      margins.erase(margins.begin());
    }

    for (std::size_t i = 0; i < values.size(); i++) {
      EXPECT(margin(values[i].evaluate(short_drive())) == margins[i]);
    }
  }
}

static void *score_the_deepest_requirement(void *) {
  std::string text;
  for (int i = 0; i < 99; i++) {
    text += "hazard implies brake > 9 or hazard and brake < 8 until always[0, 1] (";
  }
  text += "brake < 7" + std::string(99, ')');
  Recording run{{times.data() + 1, 2},
                {{"hazard", {hazard.data() + 1, 2}}, {"brake", {late.data() + 1, 2}}}};
  EXPECT(Requirement(text).evaluate(run).verdict == Verdict::passed);
  EXPECT(Study("hazard", text).evaluate(run).verdict == RunVerdict::passed);
  return nullptr;
}

static void run_with_stack(std::size_t bytes, void *(*task)(void *)) {
  pthread_attr_t attributes;
  pthread_t thread;
  pthread_attr_init(&attributes);
  pthread_attr_setstacksize(&attributes, bytes);
  EXPECT(pthread_create(&thread, &attributes, task, nullptr) == 0);
  pthread_join(thread, nullptr);
  pthread_attr_destroy(&attributes);
}

static void the_deepest_requirement_fits_a_small_stack() {
  run_with_stack(512 << 10, score_the_deepest_requirement);
}

static void running_out_of_stack_throws() {
  run_with_stack(128 << 10, [](void *) -> void * {
    thrown_by<std::runtime_error>([] { score_the_deepest_requirement(nullptr); });
    EXPECT(Requirement(braking).evaluate(drive(late)).verdict == Verdict::failed);
    return nullptr;
  });
}

int main() {
  a_pass_has_a_positive_margin();
  a_failure_has_its_moment_and_its_samples();
  a_short_or_empty_recording_is_undecided();
  bad_input_throws();
  a_view_is_only_of_an_array_that_the_caller_keeps<double>();
  a_view_is_only_of_an_array_that_the_caller_keeps<std::int64_t>();
  threads_share_a_requirement();
  a_requirement_outlives_the_thread_that_compiled_it();
  a_study_scores_each_event();
  a_run_has_one_of_four_verdicts();
  a_study_ignores_blips();
  times_may_be_integers<std::int32_t>();
  times_may_be_integers<std::uint32_t>();
  times_may_be_integers<std::int64_t>();
  times_may_be_integers<std::uint64_t>();
  only_whole_numbers_are_times();
  a_time_is_used_exactly_or_refused<std::int32_t>();
  a_time_is_used_exactly_or_refused<std::uint32_t>();
  a_time_is_used_exactly_or_refused<std::int64_t>();
  a_time_is_used_exactly_or_refused<std::uint64_t>();
  a_time_is_used_exactly_or_refused<__int128>();
  a_limit_can_be_read_and_changed_like_an_integer();
  a_stretch_that_is_cut_off_is_a_possible_event();
  a_bad_study_throws();
  threads_share_a_study();
  it_works_after_being_moved_from(braking_study(2500, 500, 200), Study("a", "a"));
  it_works_after_being_moved_from(Requirement(braking_in_time), Requirement("a"));
  no_value_is_ever_left_empty([](const std::string &text) { return Study("hazard", text); });
  no_value_is_ever_left_empty([](const std::string &text) { return Requirement(text); });
  text_that_isnt_utf8_is_bad_text();
  a_byte_order_mark_is_named();
  a_signal_whose_name_isnt_utf8_is_ignored();
  running_out_of_stack_throws();  // If it came later, glibc would reuse the next one's stack.
  the_deepest_requirement_fits_a_small_stack();
}
