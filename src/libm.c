// The C side of libm.stet.
// cc: -lm
#include <math.h>
#include "stet.h"

// lgamma also writes a sign to the global signgam. Nothing here reads it, so threads needn't take turns.
static F64List libm_lgamma(F64Slice xs) {
  F64List results = {0};
  for (size_t i = 0; i < xs.size; i++) stet_push(&results, lgamma(xs.data[i]));
  return results;
}

static double libm_log1p(double x) { return log1p(x); }
