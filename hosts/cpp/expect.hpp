// Ends a test program at the first condition that's false, and says which it was.
#pragma once

#include <cstdio>
#include <cstdlib>

#define EXPECT(condition) expect((condition), #condition, __FILE__, __LINE__, __func__)

inline void expect(bool is_true, const char *condition, const char *file, int line, const char *test) {
  if (is_true) return;
  std::fflush(stdout);
  std::fprintf(stderr, "%s:%d: %s failed: %s\n", file, line, test, condition);
  std::exit(1);
}
