// Tests scoring on threads that have small stacks.
#include <pthread.h>

#include "check.hpp"
#include "drives.hpp"

using namespace one_hazard;

static void *score_the_deepest_requirement(void *) {
  std::string text;
  for (int i = 0; i < 99; i++) {
    text += "hazard implies brake > 9 or hazard and brake < 8 until always[0, 1] (";
  }
  text += "brake < 7" + std::string(99, ')');
  Recording run{{times.data() + 1, 2},
                {{"hazard", {hazard.data() + 1, 2}}, {"brake", {late.data() + 1, 2}}}};
  EXPECT(Requirement(text).evaluate(run).verdict == Verdict::passed);
  EXPECT(Study("hazard", text).evaluate(run).verdict == RunVerdict::passed);
  return nullptr;
}

static void run_with_stack(std::size_t bytes, void *(*task)(void *)) {
  pthread_attr_t attributes;
  pthread_t thread;
  pthread_attr_init(&attributes);
  pthread_attr_setstacksize(&attributes, bytes);
  EXPECT(pthread_create(&thread, &attributes, task, nullptr) == 0);
  pthread_join(thread, nullptr);
  pthread_attr_destroy(&attributes);
}

static void a_small_study_fits_the_least_stack() {
  run_with_stack(96 << 10, [](void *) -> void * {
    EXPECT(passes_short_drive(braking_study(500, 5000, 200).evaluate(short_drive())));
    return nullptr;
  });
}

static void the_deepest_requirement_fits_a_small_stack() {
  run_with_stack(512 << 10, score_the_deepest_requirement);
}

static void running_out_of_stack_throws() {
  run_with_stack(128 << 10, [](void *) -> void * {
    thrown_by<std::runtime_error>([] { score_the_deepest_requirement(nullptr); });
    EXPECT(Requirement(always_braking).evaluate(drive(late)).verdict == Verdict::failed);
    return nullptr;
  });
}

int main() {
  // The smallest stack comes first, or glibc would reuse a larger one.
  a_small_study_fits_the_least_stack();
  running_out_of_stack_throws();
  the_deepest_requirement_fits_a_small_stack();
}
