// The drivescore library for C++17. It wraps the generated C interface in values that free
// themselves, and turns refusals into exceptions. drivescore.h documents each field.
#pragma once

#include <cstddef>
#include <cstdint>
#include <initializer_list>
#include <memory>
#include <new>
#include <optional>
#include <stdexcept>
#include <string>
#include <string_view>
#include <vector>

#include "drivescore.h"

namespace drivescore {

// An array that the caller keeps. The library reads it in place, and only during a call.
template <class T>
struct View {
  View(const T *items, std::size_t count) : data(items), size(count) {}
  View(const std::vector<T> &items) : View(items.data(), items.size()) {}
  View(const std::vector<T> &&) = delete;   // It would be gone before it was read.
  View(std::initializer_list<T>) = delete;  // Or {0, 1000} would be a null pointer and a size.

  const T *data;
  std::size_t size;
};

struct Signal {
  std::string name;
  View<double> values;
};

struct Recording {
  View<std::int64_t> times_ms;
  std::vector<Signal> signals;
};

struct Evidence {
  std::string condition;
  bool is_met;
  std::size_t first_sample, last_sample;
};

struct Decision {
  double margin;
  Evidence margin_sample;
  std::int64_t at_ms;
  std::vector<Evidence> samples;
};

enum class Verdict { passed, failed, undecided };

struct Outcome {
  Verdict verdict;
  std::optional<Decision> decision;  // An undecided run has none.
};

struct ParseError : std::runtime_error {
  ParseError(const std::string &message, std::int64_t at_line, std::int64_t at_column)
      : std::runtime_error(message), line(at_line), column(at_column) {}

  std::int64_t line, column;
};

struct BadRecording : std::runtime_error {
  using std::runtime_error::runtime_error;
};

namespace detail {

// These hold C types, which have hidden visibility.
#pragma GCC visibility push(hidden)

// Owns all that the library allocates in the calls that are given it. Without a heap, a call that
// ran out of memory would leak whatever it had allocated by then.
struct Heap : drivescore_Heap {
  Heap() : drivescore_Heap{} {}
  Heap(const Heap &) = delete;
  Heap &operator=(const Heap &) = delete;
  ~Heap() { drivescore_free_heap(this); }
};

struct Compiled {
  Heap heap;
  drivescore_RequirementOrParseError result;
};

#pragma GCC visibility pop

// A call stops if it runs out of memory or stack, or is given text that isn't UTF-8.
inline void check(drivescore_TryStatus status) {
  if (status == drivescore_OUT_OF_MEMORY) throw std::bad_alloc();
  if (status != drivescore_RETURNED) throw std::runtime_error(drivescore_stopped());
}

inline std::string copy(const drivescore_Text &text) { return {text.data, text.size}; }

inline Evidence copy(const drivescore_Evidence &evidence) {
  return {copy(evidence.condition), evidence.is_met, std::size_t(evidence.first_sample),
          std::size_t(evidence.last_sample)};
}

inline Decision copy(const drivescore_Decision &from) {
  Decision decision{from.margin, copy(from.margin_sample), from.at_ms, {}};
  for (std::size_t i = 0; i < from.samples.size; i++) {
    decision.samples.push_back(copy(from.samples.data[i]));
  }
  return decision;
}

inline BadRecording refusal(Heap &heap, const drivescore_BadRecording &problem) {
  drivescore_Text text;
  check(drivescore_try_describe(&heap, &problem, &text));
  return BadRecording(copy(text));
}

// A capacity of 0 tells the library that a list is only lent, so it never writes there.
template <class List, class T>
List lend(View<T> view) {
  return {const_cast<T *>(view.data), view.size, 0};
}

}  // namespace detail

// A compiled requirement. Copies share it, and any number of threads may use it at once.
class Requirement {
 public:
  // Throws ParseError if the text isn't a requirement.
  explicit Requirement(std::string_view text) {
    auto compiled = std::make_shared<detail::Compiled>();
    auto &result = compiled->result;
    detail::check(drivescore_try_compile(&compiled->heap, {text.data(), text.size()}, &result));
    if (result.kind == drivescore_RequirementOrParseError_failed) {
      throw ParseError(detail::copy(result.failed.message), result.failed.line,
                       result.failed.column);
    }

    compiled_ = {compiled, &result.ok};
  }

  // Throws BadRecording if the run can't be scored.
  Outcome evaluate(const Recording &run) const {
    std::vector<drivescore_Signal> signals;
    for (const Signal &signal : run.signals) {
      signals.push_back({{signal.name.data(), signal.name.size(), 0},
                         detail::lend<drivescore_F64List>(signal.values)});
    }

    drivescore_Recording lent{detail::lend<drivescore_IntList>(run.times_ms),
                              {signals.data(), signals.size(), 0}};
    detail::Heap heap;
    drivescore_OutcomeOrBadRecording result;
    auto compiled = static_cast<const drivescore_Requirement *>(compiled_.get());
    detail::check(drivescore_try_Requirement_evaluate(&heap, compiled, &lent, &result));
    if (result.kind == drivescore_OutcomeOrBadRecording_failed) {
      throw detail::refusal(heap, result.failed);
    }

    switch (result.ok.kind) {
      case drivescore_Outcome_passed: return {Verdict::passed, detail::copy(result.ok.passed)};
      case drivescore_Outcome_failed: return {Verdict::failed, detail::copy(result.ok.failed)};
      default: return {Verdict::undecided, std::nullopt};
    }
  }

 private:
  // The C types have hidden visibility, which GCC would warn about in the type of a field.
  std::shared_ptr<const void> compiled_;
};

}  // namespace drivescore
