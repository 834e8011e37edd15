// Two functions from the GNU C library, which libm.c calls.

pub port Libm {
  // Returns ln Γ(x) for each x. It takes a list, since every call goes to another process.
  lgamma(xs: [F64]) readonly -> List<F64>

  // Returns ln(1 + x), accurately even if x is tiny.
  log1p(x: F64) readonly -> F64
}
