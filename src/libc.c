// The C side of libc.stet.
// cc: -D_GNU_SOURCE
#include <string.h>
#include "stet.h"

// Bytes has no zero at its end, so this makes a copy that does. Stet frees it when the call ends.
static const char *c_string(Bytes bytes) {
  char *string = stet_allocate(bytes.size + 1);
  if (bytes.size > 0) memcpy(string, bytes.data, bytes.size);
  string[bytes.size] = 0;
  return string;
}

static int32_t libc_strverscmp(Bytes a, Bytes b) { return strverscmp(c_string(a), c_string(b)); }

static I32List libc_strverscmp_each(Bytes a, Bytes others) {
  const char *left = c_string(a), *start = c_string(others);
  I32List answers = {0};
  for (const char *right = start; right < start + others.size; right += strlen(right) + 1) {
    stet_push(&answers, strverscmp(left, right));
  }
  return answers;
}
