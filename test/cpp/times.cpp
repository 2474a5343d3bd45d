// Tests the ways of giving a study its times.
#include <algorithm>
#include <atomic>
#include <limits>

#include "check.hpp"
#include "drives.hpp"

template <class T>
static void times_may_be_integers() {
  Study study("hazard", braking_in_time, T(500), Response("brake > 0.5", T(2500)), T(200));
  EXPECT(passes_short_drive(study.evaluate(short_drive())));
}

// Whether this builds, when `time` is a T.
#define BUILDS(T, ...) compiles<T>([](auto &&time) -> decltype(void(__VA_ARGS__)) {})

// Each way of giving a study a time builds with a T, or none of them does.
template <class T>
static void is_a_time(bool is_taken) {
  static Response response("a", 0);
  EXPECT(BUILDS(T, Study("a", "a", time)) == is_taken);
  EXPECT(BUILDS(T, Study("a", "a", 0, std::nullopt, time)) == is_taken);
  EXPECT(BUILDS(T, Study("a", "a", 0, {{"a", time}})) == is_taken);
  EXPECT(BUILDS(T, Response("a", time)) == is_taken);
  EXPECT(BUILDS(T, response.limit_ms = time) == is_taken);
  EXPECT(BUILDS(T, response.limit_ms += time) == is_taken);
  EXPECT(BUILDS(T, response.limit_ms -= time) == is_taken);
  EXPECT(BUILDS(T, response.limit_ms *= time) == is_taken);
  EXPECT(BUILDS(T, response.limit_ms /= time) == is_taken);
}

// A number that's wrapped, as a setting often is.
template <class T>
struct Setting {
  operator T() const { return 0; }
};

template <class... T>
static void are_times(bool is_taken) {
  (is_a_time<T>(is_taken), ...);
  (is_a_time<const T &>(is_taken), ...);
  (is_a_time<Setting<T>>(is_taken), ...);
  (is_a_time<std::atomic<T> &>(is_taken), ...);
}

static void only_whole_numbers_are_times() {
  enum Preset { half_a_second = 500 };
  are_times<float, double, long double>(false);
  are_times<short, int, unsigned, long, unsigned long, long long, Preset>(true);
}

// The hazard lasts for `length`, when the driver brakes, and comes back after as long again.
template <class T>
static void is_used_exactly(T time, std::int64_t length) {
  const std::vector<std::int64_t> times_ms{0, 1, 1 + length, 1 + 2 * length};
  const std::vector<double> hazards{0, 1, 0, 1}, brake{0, 0, 1, 0};
  const Recording run{times_ms, {{"hazard", hazards}, {"brake", brake}}};
  const std::int64_t exact = std::int64_t(time);
  EXPECT(Study("hazard", "brake", time).evaluate(run).events.size() == (length >= exact ? 2 : 1));
  EXPECT(Study("hazard", "brake", 0, std::nullopt, time).evaluate(run).blips == (length < exact));
  Scorecard card = Study("hazard", "brake", 0, Response("brake", time)).evaluate(run);
  EXPECT(card.events.at(0).reaction->ms.has_value() == (length <= exact));
}

// Tries a time near each power of two that a T can hold, and its negative.
template <class T>
static void a_time_is_used_exactly_or_refused() {
  using Part = BadStudy::Part;
  auto is_refused = [](T time) {
    return thrown_by<BadStudy>([&] { Study("a", "a", time); }).part == Part::quiet_time &&
           thrown_by<BadStudy>([&] { Study("a", "a", 0, Response("a", time)); }).part ==
               Part::limit &&
           thrown_by<BadStudy>([&] { Study("a", "a", 0, {}, time); }).part == Part::shortest_time;
  };

  for (int bit = 0; bit < std::numeric_limits<T>::digits; bit++) {
    const T time = (T(1) << bit) + 1;
    if (std::numeric_limits<T>::is_signed) EXPECT(is_refused(-time));
    if (bit >= 63) {
      EXPECT(is_refused(time));
    } else {
      // A recording can't be as long as the longest times.
      const std::int64_t near = std::min(std::int64_t(time), std::int64_t(1) << 58);
      for (std::int64_t length : {near - 1, near, near + 1}) is_used_exactly(time, length);
    }
  }
}

static void a_limit_can_be_read_and_changed_like_an_integer() {
  Response response("brake > 0.5", {});
  response.limit_ms = 1000;
  response.limit_ms += 300;
  response.limit_ms *= 4;
  response.limit_ms -= 202;
  response.limit_ms /= 2;
  response.limit_ms++;
  EXPECT(response.limit_ms == 2500 && std::to_string(response.limit_ms) == "2500");
  EXPECT((response.text.empty() ? 0 : response.limit_ms) == 2500);
  Study study("hazard", braking_in_time, response.limit_ms / 5, response, {200});
  EXPECT(passes_short_drive(study.evaluate(short_drive())));
}

static void a_study_keeps_the_response_that_it_was_given() {
  Response response("brake > 0.5", 2100);
  const Study first("hazard", braking_in_time, 500, response);
  response.limit_ms -= 1;
  const Study second("hazard", braking_in_time, 500, response);
  response.text = "hazard";
  const Study third("hazard", braking_in_time, 500, response);

  const std::vector<std::int64_t> times_ms{0, 1000, 1180, 1200, 3100, 9000};
  const std::vector<double> hazards{0, 1, 0, 1, 1, 0}, brake{0, 0, 0, 0, 1, 0};
  const Recording run{times_ms, {{"hazard", hazards}, {"brake", brake}}};
  EXPECT(first.evaluate(run).events.at(0).reaction->ms == 2100);
  EXPECT(second.evaluate(run).events.at(0).reaction->kind == Reaction::Kind::none);
  EXPECT(third.evaluate(run).events.at(0).reaction->ms == 0);
}

int main() {
  times_may_be_integers<std::int32_t>();
  times_may_be_integers<std::uint32_t>();
  times_may_be_integers<std::int64_t>();
  times_may_be_integers<std::uint64_t>();
  only_whole_numbers_are_times();
  a_time_is_used_exactly_or_refused<std::int32_t>();
  a_time_is_used_exactly_or_refused<std::uint32_t>();
  a_time_is_used_exactly_or_refused<std::int64_t>();
  a_time_is_used_exactly_or_refused<std::uint64_t>();
  a_time_is_used_exactly_or_refused<__int128>();
  a_limit_can_be_read_and_changed_like_an_integer();
  a_study_keeps_the_response_that_it_was_given();
}
