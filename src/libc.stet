// The GNU C library's strverscmp, which runs in a sandbox. libc.c answers the port.

pub port Libc {
  // Returns a negative number if `a` comes before `b`, 0 if they're equal, and otherwise a positive
  // number.
  strverscmp(a: [u8], b: [u8]) readonly -> i32
    require not a.has(0) and not b.has(0)

  // Returns strverscmp(a, b) for each name b in `others`, in one trip to the sandbox. Each of those
  // names ends with a zero byte.
  strverscmp_each(a: [u8], others: [u8]) readonly -> List<i32>
    require not a.has(0)
}
