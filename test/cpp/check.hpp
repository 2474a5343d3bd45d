// How the tests in C++ check things. A check that fails says where, and ends its program.
#pragma once

#include <cstdio>
#include <cstdlib>
#include <string_view>
#include <type_traits>

#define EXPECT(condition) expect(condition, #condition, "", __FILE__, __LINE__)

// The subject says what was being tried, where the line alone wouldn't.
#define EXPECT_ABOUT(condition, subject) expect(condition, #condition, subject, __FILE__, __LINE__)

// It allocates nothing, so it can be used while allocations are counted.
inline void expect(bool holds, const char *text, std::string_view subject, const char *file,
                   int line) {
  if (holds) return;
  std::fprintf(stderr, "%s:%d: failed: %s\n", file, line, text);
  for (unsigned char byte : subject) {
    std::fprintf(stderr, ' ' <= byte && byte <= '~' ? "%c" : "\\x%02x", byte);
  }
  std::fputs("\n", stderr);
  std::exit(1);
}

template <class Error, class Call>
Error thrown_by(Call call) {
  try {
    call();
  } catch (const Error &error) {
    return error;
  }
  std::fputs("a call that should have thrown didn't\n", stderr);
  std::exit(1);
}

// Whether a generic lambda can be called with a T.
template <class T, class Call>
bool compiles(Call) {
  return std::is_invocable_v<Call, T>;
}
