// Ends a test at the first condition that doesn't hold.
#pragma once
#include <stdio.h>
#include <stdlib.h>

#define EXPECT(condition) ((condition) ? (void)0 : failed(#condition, __FILE__, __LINE__))

static void failed(const char *condition, const char *file, int line) {
  fprintf(stderr, "%s:%d: failed: %s\n", file, line, condition);
  exit(1);
}
