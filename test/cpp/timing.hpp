// How the tests of long runs time the library.
#pragma once

#include <unistd.h>

#include <cstdio>
#include <ctime>

#include "check.hpp"

// Returns how long a call took. It's time on the processor, which a busy machine doesn't add to.
template <class Call>
double seconds_for(Call call) {
  alarm(60);  // A call that hangs should fail its test, and not hang it too.
  const std::clock_t began = std::clock();
  call();
  const double seconds = double(std::clock() - began) / CLOCKS_PER_SEC;
  alarm(0);
  return seconds;
}

// Scores a long run and prints how long that took, which has to be less than half a minute.
template <class Call>
auto in_good_time(const char *text, Call score) {
  decltype(score()) result{};
  const double seconds = seconds_for([&] { result = score(); });
  std::printf("%.2f s: %s\n", seconds, text);
  EXPECT_ABOUT(seconds < 30, text);
  return result;
}
