// Checks that each way through the wrapper frees all that it allocated, even if memory runs out.
// It counts the blocks of both the library and C++, and makes each allocation fail in turn.
#include <cmath>
#include <cstdio>
#include <cstdlib>

#include "check.hpp"
#include "drivescore.hpp"

using namespace drivescore;

static long live_blocks = 0, allocations = 0;
static long failing_allocation = -1;

static bool may_allocate() { return allocations++ != failing_allocation; }

static void *counted(void *block) {
  if (block) live_blocks++;
  return block;
}

static void *allocate(std::size_t size) {
  return may_allocate() ? counted(std::malloc(size)) : nullptr;
}

static void *allocate_zeros(std::size_t size) {
  return may_allocate() ? counted(std::calloc(1, size)) : nullptr;
}

static void *resize(void *block, std::size_t size) {
  if (!block) return allocate(size);
  return may_allocate() ? std::realloc(block, size) : nullptr;
}

static void release(void *block) {
  if (block) live_blocks--;
  std::free(block);
}

void *operator new(std::size_t size) {
  if (void *block = allocate(size)) return block;
  throw std::bad_alloc();
}

void operator delete(void *block) noexcept { release(block); }
void operator delete(void *block, std::size_t) noexcept { release(block); }

template <class Error, class Call>
static bool throws(Call call) {
  try {
    call();
  } catch (const Error &) {
    return true;
  }
  return false;
}

// The call returns whether it ended as it should.
template <class Call>
static void frees_everything(const char *name, Call call) {
  const long blocks_before = live_blocks;
  allocations = 0;
  EXPECT_ABOUT(call(), name);
  EXPECT_ABOUT(live_blocks == blocks_before, name);

  const long needed = allocations;
  for (failing_allocation = 0; failing_allocation < needed; failing_allocation++) {
    char subject[128];
    std::snprintf(subject, sizeof subject, "%s, failing allocation %ld", name, failing_allocation);
    allocations = 0;
    EXPECT_ABOUT(throws<std::bad_alloc>(call), subject);
    EXPECT_ABOUT(live_blocks == blocks_before, subject);
  }
  failing_allocation = -1;
}

template <class Error, class Call>
static void frees_a_refusal(const char *name, Call call) {
  frees_everything(name, [&] { return throws<Error>(call); });
}

int main() {
  static const drivescore_Allocator counting{allocate, allocate_zeros, resize, release};
  drivescore_use_allocator(&counting);

  // The names are too long to be kept inside a string, so each copy of one is a block.
  const char *text =
      "always[0, end] (hazard_in_the_lane_ahead implies "
      "eventually[0, 2s] (brake_pedal_position > 0.5))";
  const std::vector<std::int64_t> times{0, 1000, 3000, 3001}, stalled{0, 1000, 1000, 3001};
  const std::vector<std::int64_t> endless{0, 1, 2, INT64_MAX}, brief{0, 1, 2, 3};
  const std::vector<double> hazard{0, 1, 0, 0}, on_time{0, 0, 1, 0}, late{0, 0, 0, 1};
  const std::vector<double> never{0, 0, 0, 0}, broken{0, NAN, 0, 0}, too_few{0};
  auto drive = [&](View<std::int64_t> times_ms, View<double> brake) -> Recording {
    return {times_ms, {{"hazard_in_the_lane_ahead", hazard}, {"brake_pedal_position", brake}}};
  };

  // This one outlives every failure below, and has to go on working.
  const long blocks_before = live_blocks;
  const Requirement shared(text);
  EXPECT(live_blocks > blocks_before + 2);  // The library's own blocks are counted too.

  auto gives = [&](const char *name, Verdict verdict, const Recording &run) {
    frees_everything(name, [&] { return shared.evaluate(run).verdict == verdict; });
  };
  gives("a pass", Verdict::passed, drive(times, on_time));
  gives("a failure", Verdict::failed, drive(times, late));
  gives("an undecided run", Verdict::undecided, drive(brief, never));

  auto refuses = [&](const char *name, const Recording &run) {
    frees_a_refusal<BadRecording>(name, [&] { shared.evaluate(run); });
  };
  Recording repeated = drive(times, late);
  repeated.signals.push_back(repeated.signals[0]);
  refuses("times out of order", drive(stalled, late));
  refuses("a run that's too long", drive(endless, late));
  refuses("a missing signal", {times, {}});
  refuses("a repeated signal", repeated);
  refuses("a signal of the wrong length", drive(times, too_few));
  refuses("a NaN", drive(times, broken));

  const std::string unfinished = std::string(text) + " and", too_deep(101, '(');
  Recording misnamed = drive(times, late);
  misnamed.signals.push_back({"caf\xe9", late});
  frees_a_refusal<ParseError>("unfinished text", [&] { Requirement{unfinished}; });
  frees_a_refusal<ParseError>("text that's too deep", [&] { Requirement{too_deep}; });
  frees_a_refusal<ParseError>("text that isn't UTF-8", [] { Requirement("caf\xe9"); });
  gives("a name that isn't", Verdict::failed, misnamed);

  const Recording run = drive(times, late);
  frees_everything("a copy that outlives its requirement, and an outcome that outlives both", [&] {
    std::optional<Requirement> first(text);
    std::optional<Requirement> copy("hazard_in_the_lane_ahead");
    copy = first;
    first.reset();
    Outcome outcome = copy->evaluate(run);
    copy.reset();
    return outcome.decision->samples.at(1).condition == "brake_pedal_position > 0.5";
  });

  // These hazards are met, missed and cut short.
  const std::vector<std::int64_t> long_times{0, 1000, 2000, 3000, 4000, 7000, 8000};
  const std::vector<double> hazards{0, 1, 1, 0, 1, 0, 1}, once{0, 0, 1, 0, 0, 0, 0};
  const Recording busy{long_times,
                       {{"hazard_in_the_lane_ahead", hazards}, {"brake_pedal_position", once}}};
  const char *trigger = "hazard_in_the_lane_ahead";
  const char *in_time = "eventually[0, 2s] (brake_pedal_position > 0.5)";
  const Response braking("brake_pedal_position > 0.5", 2000), cut_off(unfinished, 2000);
  frees_everything("a scorecard that outlives its study", [&] {
    Scorecard card = Study(trigger, in_time, 0, braking).evaluate(busy);
    return card.passed == 1 && card.failed == 1 && card.undecided == 1;
  });
  frees_everything("a blip and a possible event", [&] {
    Scorecard card = Study(trigger, trigger, 0, braking, 2500).evaluate(busy);
    return card.blips == 1 && card.possible_event->outcome.verdict == Verdict::passed;
  });
  frees_a_refusal<BadStudy>("a bad response", [&] { Study(trigger, in_time, 0, cut_off); });
  frees_a_refusal<BadStudy>("a negative time", [&] { Study(trigger, in_time, -1); });
  frees_a_refusal<BadRecording>("a study's NaN", [&] {
    Study(trigger, trigger, 0, braking).evaluate(drive(times, broken));
  });
}
