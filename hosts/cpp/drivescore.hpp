// The drivescore library for C++17. It wraps the generated C interface in values that free
// themselves, and turns refusals into exceptions. drivescore.h documents each field.
//
// The interface comes first: `Requirement` scores a whole run, and `Study` each of its events.
#pragma once

#include <algorithm>
#include <cstddef>
#include <cstdint>
#include <initializer_list>
#include <memory>
#include <new>
#include <optional>
#include <stdexcept>
#include <string>
#include <string_view>
#include <type_traits>
#include <utility>
#include <vector>

#include "drivescore.h"

namespace drivescore {

// ---- Recordings ----

// An array that the caller keeps. The library reads it in place, and only during a call.
template <class T>
struct View {
  View(const T *items, std::size_t count) : data(items), size(count) {}
  View(const std::vector<T> &items) : View(items.data(), items.size()) {}
  View(const std::vector<T> &&) = delete;   // It would be gone before it was read.
  View(std::initializer_list<T>) = delete;  // Or {0, 1000} would be a null pointer and a size.

  const T *data;
  std::size_t size;
};

struct Signal {
  std::string name;
  View<double> values;
};

struct Recording {
  View<std::int64_t> times_ms;
  std::vector<Signal> signals;
};

struct BadRecording : std::runtime_error {
  using std::runtime_error::runtime_error;
};

// ---- Requirements ----

struct Evidence {
  std::string condition;
  bool is_met;
  std::size_t first_sample, last_sample;
};

struct Decision {
  double margin;
  Evidence margin_sample;
  std::int64_t at_ms;
  std::vector<Evidence> samples;
};

enum class Verdict { passed, failed, undecided };

struct Outcome {
  Verdict verdict;
  std::optional<Decision> decision;  // An undecided run has none.
};

struct ParseError : std::runtime_error {
  ParseError(const std::string &message, std::int64_t at_line, std::int64_t at_column)
      : std::runtime_error(message), line(at_line), column(at_column) {}

  std::int64_t line, column;
};

namespace detail {

// Shares a compiled requirement or study among its copies. Declaring how it's copied makes a move a
// copy too, so that what's moved from goes on working.
struct Compiled {
  explicit Compiled(std::shared_ptr<const void> owned) : value(std::move(owned)) {}
  Compiled(const Compiled &) = default;
  Compiled &operator=(const Compiled &) = default;

  // The C types have hidden visibility, which GCC would warn about in the type of a field.
  std::shared_ptr<const void> value;
};

}  // namespace detail

// A compiled requirement. Copies share it, and any number of threads may use it at once.
class Requirement {
 public:
  // Throws ParseError if the text isn't a requirement.
  explicit Requirement(std::string_view text);

  // Throws BadRecording if the run can't be scored.
  Outcome evaluate(const Recording &run) const;

 private:
  detail::Compiled compiled_;
};

// ---- Studies ----

// One of a study's times. It's made from any integer, but never from a floating-point number, which
// would be cut to whole milliseconds and was probably in seconds.
class Milliseconds {
  // Unary plus gives the number that a T stands for, and only an integer has a complement.
  template <class T, bool is_class>
  using IfInteger = std::enable_if_t<std::is_class_v<T> == is_class, decltype(~+std::declval<T>())>;

 public:
  Milliseconds() = default;

  // A time that doesn't fit is made negative, so that the study refuses it.
  template <class T, class Integer = IfInteger<T, false>>
  Milliseconds(T ms) : ms_(Integer(std::int64_t(ms)) == +ms ? std::int64_t(ms) : -1) {}

  // A class that stands for an integer, such as std::atomic<int>, may not have copies.
  template <class T, class = IfInteger<T, true>>
  Milliseconds(const T &ms) : Milliseconds(+ms) {}

  std::int64_t count() const { return ms_; }

 private:
  std::int64_t ms_ = 0;
};

// What counts as reacting to an event, such as "brake > 0.5", and how long to wait for it.
struct Response {
  // It's read and changed like an integer, but only by integers. A Milliseconds can't serve here,
  // since an integer converts to one. If it converted back as well, `is_set ? limit_ms : 0` would
  // be ambiguous. So a Milliseconds only converts from an integer, and a Limit only to one.
  class Limit {
   public:
    explicit Limit(Milliseconds time) : ms_(time.count()) {}
    operator std::int64_t() const { return ms_; }

    std::int64_t operator=(Milliseconds time) { return ms_ = time.count(); }
    std::int64_t operator+=(Milliseconds time) { return ms_ += time.count(); }
    std::int64_t operator-=(Milliseconds time) { return ms_ -= time.count(); }
    std::int64_t operator*=(Milliseconds factor) { return ms_ *= factor.count(); }
    std::int64_t operator/=(Milliseconds factor) { return ms_ /= factor.count(); }
    std::int64_t operator++() { return ++ms_; }
    std::int64_t operator--() { return --ms_; }
    std::int64_t operator++(int) { return ms_++; }
    std::int64_t operator--(int) { return ms_--; }

   private:
    std::int64_t ms_;
  };

  Response(std::string_view condition, Milliseconds within_ms)
      : text(condition), limit_ms(within_ms) {}

  std::string text;
  Limit limit_ms;
};

struct Reaction {
  enum class Kind { measured, none, unknown };

  Kind kind;
  std::optional<std::int64_t> ms;  // Only one that was measured has a time.
};

struct Event {
  std::size_t first_sample;
  std::int64_t time_ms;
  bool is_under_way;
  Outcome outcome;
  std::optional<Reaction> reaction;  // There's one if the study has a response.
};

enum class RunVerdict { passed, failed, undecided, untested };

struct Scorecard {
  std::vector<Event> events;
  std::size_t passed, failed, undecided;
  RunVerdict verdict;
  std::optional<std::size_t> worst;  // A position in `events`.
  std::size_t blips;
  std::optional<Event> possible_event;  // The recording ended too soon to tell it from a blip.
};

struct BadStudy : std::runtime_error {
  enum class Part { trigger, requirement, response, quiet_time, limit, shortest_time };

  BadStudy(const std::string &message, Part bad_part, std::int64_t at_line = 0,
           std::int64_t at_column = 0)
      : std::runtime_error(message), part(bad_part), line(at_line), column(at_column) {}

  Part part;
  std::int64_t line, column;  // Both are 0 if it's a time that was refused.
};

// A compiled study, which scores each event of a run. Copies share it, and any number of threads
// may use it at once.
class Study {
 public:
  // Throws BadStudy if a text can't be read, or a time is negative.
  Study(std::string_view trigger, std::string_view requirement, Milliseconds quiet_ms = 0,
        const std::optional<Response> &response = std::nullopt, Milliseconds shortest_ms = 0);

  // Throws BadRecording if the run can't be scored.
  Scorecard evaluate(const Recording &run) const;

 private:
  detail::Compiled compiled_;
};

// ---- How they call the library. A user needs nothing from here on. ----

namespace detail {

// These hold C types, which have hidden visibility.
#pragma GCC visibility push(hidden)

// Owns all that the library allocates in the calls that are given it. Without a heap, a call that
// ran out of memory would leak whatever it had allocated by then.
struct Heap : drivescore_Heap {
  Heap() : drivescore_Heap{} {}
  Heap(const Heap &) = delete;
  Heap &operator=(const Heap &) = delete;
  ~Heap() { drivescore_free_heap(this); }
};

// What a call returned, and the heap that it points into.
template <class Result>
struct Owned {
  Heap heap;
  Result result;
};

#pragma GCC visibility pop

// A call stops if it runs out of memory or stack.
inline void check(drivescore_TryStatus status) {
  if (status == drivescore_OUT_OF_MEMORY) throw std::bad_alloc();
  if (status != drivescore_RETURNED) throw std::runtime_error(drivescore_stopped());
}

inline std::string copy(const drivescore_Text &text) { return {text.data, text.size}; }

inline Evidence copy(const drivescore_Evidence &evidence) {
  return {copy(evidence.condition), evidence.is_met, std::size_t(evidence.first_sample),
          std::size_t(evidence.last_sample)};
}

inline Decision copy(const drivescore_Decision &from) {
  Decision decision{from.margin, copy(from.margin_sample), from.at_ms, {}};
  decision.samples.reserve(from.samples.size);
  for (std::size_t i = 0; i < from.samples.size; i++) {
    decision.samples.push_back(copy(from.samples.data[i]));
  }
  return decision;
}

inline Outcome copy(const drivescore_Outcome &from) {
  switch (from.kind) {
    case drivescore_Outcome_passed: return {Verdict::passed, copy(from.passed)};
    case drivescore_Outcome_failed: return {Verdict::failed, copy(from.failed)};
    default: return {Verdict::undecided, std::nullopt};
  }
}

inline Reaction copy(const drivescore_Reaction &from) {
  switch (from.kind) {
    case drivescore_Reaction_after_ms: return {Reaction::Kind::measured, from.after_ms};
    case drivescore_Reaction_no_reaction: return {Reaction::Kind::none, std::nullopt};
    default: return {Reaction::Kind::unknown, std::nullopt};
  }
}

inline Event copy(const drivescore_Event &from) {
  Event event{std::size_t(from.first_sample), from.time_ms, from.is_under_way, copy(from.outcome),
              std::nullopt};
  if (from.reaction.is_some) event.reaction = copy(from.reaction.value);
  return event;
}

inline RunVerdict run_verdict(drivescore_RunVerdict verdict) {
  switch (verdict) {
    case drivescore_RunVerdict_passed: return RunVerdict::passed;
    case drivescore_RunVerdict_failed: return RunVerdict::failed;
    case drivescore_RunVerdict_undecided: return RunVerdict::undecided;
    default: return RunVerdict::untested;
  }
}

inline Scorecard copy(const drivescore_Scorecard &from) {
  Scorecard card{{}, std::size_t(from.passed), std::size_t(from.failed),
                 std::size_t(from.undecided), run_verdict(from.verdict), {},
                 std::size_t(from.blips), {}};
  card.events.reserve(from.events.size);
  for (std::size_t i = 0; i < from.events.size; i++) {
    card.events.push_back(copy(from.events.data[i]));
  }
  if (from.worst.is_some) card.worst = std::size_t(from.worst.value);
  if (from.possible_event.is_some) card.possible_event = copy(from.possible_event.value);
  return card;
}

inline ParseError refusal(Heap &, const drivescore_ParseError &problem) {
  return ParseError(copy(problem.message), problem.line, problem.column);
}

inline BadStudy refusal(Heap &heap, const drivescore_BadStudy &problem) {
  using Part = BadStudy::Part;
  drivescore_Text text;
  check(drivescore_try_describe_bad_study(&heap, &problem, &text));
  auto in_text = [&](Part part, const drivescore_ParseError &error) {
    return BadStudy(copy(text), part, error.line, error.column);
  };

  switch (problem.kind) {
    case drivescore_BadStudy_bad_trigger: return in_text(Part::trigger, problem.bad_trigger);
    case drivescore_BadStudy_bad_requirement:
      return in_text(Part::requirement, problem.bad_requirement);
    case drivescore_BadStudy_bad_response: return in_text(Part::response, problem.bad_response);
    case drivescore_BadStudy_negative_quiet_time: return BadStudy(copy(text), Part::quiet_time);
    case drivescore_BadStudy_negative_limit: return BadStudy(copy(text), Part::limit);
    default: return BadStudy(copy(text), Part::shortest_time);
  }
}

inline BadRecording refusal(Heap &heap, const drivescore_BadRecording &problem) {
  drivescore_Text text;
  check(drivescore_try_describe(&heap, &problem, &text));
  return BadRecording(copy(text));
}

// A capacity of 0 tells the library that a list is only lent, so it never writes there.
template <class List, class T>
List lend(View<T> view) {
  return {const_cast<T *>(view.data), view.size, 0};
}

inline drivescore_Bytes bytes(std::string_view text) {
  return {reinterpret_cast<const std::uint8_t *>(text.data()), text.size()};
}

inline drivescore_ResponseOrNone lend(const std::optional<Response> &response) {
  if (!response) return {};
  return {true, {bytes(response->text), response->limit_ms}};
}

// Calls one of the library's `compile` functions, and keeps what it returns.
template <class Result, class Call, class... Arguments>
Compiled compile(Call call, int failed, Arguments... arguments) {
  auto owned = std::make_shared<Owned<Result>>();
  Result &result = owned->result;
  check(call(&owned->heap, arguments..., &result));
  if (result.kind == failed) throw refusal(owned->heap, result.failed);
  return Compiled({owned, &result.ok});
}

// A text can only name a signal in ASCII. Any other name may not be UTF-8, which would stop a call.
inline bool can_be_named(const Signal &signal) {
  return std::all_of(signal.name.begin(), signal.name.end(),
                     [](unsigned char byte) { return byte < 0x80; });
}

// Lends a run to one of the library's `evaluate` functions, and copies what it returns.
template <class Self, class Result>
auto evaluate(drivescore_TryStatus (*call)(drivescore_Heap *, const Self *,
                                           const drivescore_Recording *, Result *),
              int failed, const Compiled &compiled, const Recording &run) {
  std::vector<drivescore_Signal> signals;
  for (const Signal &signal : run.signals) {
    if (!can_be_named(signal)) continue;
    signals.push_back(
        {{signal.name.data(), signal.name.size(), 0}, lend<drivescore_F64List>(signal.values)});
  }

  drivescore_Recording lent{lend<drivescore_IntList>(run.times_ms),
                            {signals.data(), signals.size(), 0}};
  Heap heap;
  Result result;
  check(call(&heap, static_cast<const Self *>(compiled.value.get()), &lent, &result));
  if (result.kind == failed) throw refusal(heap, result.failed);
  return copy(result.ok);
}

}  // namespace detail

inline Requirement::Requirement(std::string_view text)
    : compiled_(detail::compile<drivescore_RequirementOrParseError>(
          drivescore_try_compile, drivescore_RequirementOrParseError_failed,
          detail::bytes(text))) {}

inline Outcome Requirement::evaluate(const Recording &run) const {
  return detail::evaluate(drivescore_try_Requirement_evaluate,
                          drivescore_OutcomeOrBadRecording_failed, compiled_, run);
}

inline Study::Study(std::string_view trigger, std::string_view requirement, Milliseconds quiet_ms,
                    const std::optional<Response> &response, Milliseconds shortest_ms)
    : compiled_(detail::compile<drivescore_StudyOrBadStudy>(
          drivescore_try_compile_study, drivescore_StudyOrBadStudy_failed, detail::bytes(trigger),
          detail::bytes(requirement), quiet_ms.count(), detail::lend(response),
          shortest_ms.count())) {}

inline Scorecard Study::evaluate(const Recording &run) const {
  return detail::evaluate(drivescore_try_Study_evaluate, drivescore_ScorecardOrBadRecording_failed,
                          compiled_, run);
}

}  // namespace drivescore
