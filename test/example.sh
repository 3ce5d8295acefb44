#!/bin/sh
# Runs README.md's example with the built program, $PROGRAM, and reads its header from C.
set -e
examples=$(dirname "$0")/../examples

"$PROGRAM" "$examples/pebble.txt" "$examples/boot.log" --require "$examples/ascii.txt" \
  --cell 6x12 --descent 2 --slots 128 -o font > summary
diff - summary <<'END'
Slots: 128 of 128 filled
Characters: 141 shown (13 composed, 1 clipped), 461 substituted
Samples: 307 printed, 8 substituted
END

if ! command -v cc > /dev/null; then
  echo "there's no C compiler to try font.h with" > "$SKIP_FILE"
  exit 0
fi

# The header has to agree with the two binary files, for every code point.
cat > check.c <<'END'
#include "font/font.h"
#include <assert.h>
#include <stdio.h>

static uint32_t word(FILE *file) {
  uint32_t value = 0;
  for (int shift = 0; shift < 32; shift += 8) value |= (uint32_t)getc(file) << shift;
  return value;
}

int main(void) {
  FILE *lookup = fopen("font/lookup.bin", "rb");
  uint32_t left = word(lookup), replacement = word(lookup), next = word(lookup);
  for (uint32_t code = 0; code <= 0x110000; code++) {
    if (left > 0 && code == next) {
      assert(font_slot(code) == word(lookup));
      if (--left > 0) next = word(lookup);
    } else {
      assert(font_slot(code) == replacement);
    }
  }
  assert(left == 0 && getc(lookup) == EOF);

  for (uint32_t code = ' '; code <= '~'; code++) assert(font_slot(code) == code);
  assert(font_slot(0x410) == 'A' && font_slot(0x201c) == '"');
  fwrite(font_glyphs, 1, sizeof font_glyphs, stdout);
  return 0;
}
END
cc -std=c99 -Wall -Wextra -pedantic -Werror check.c -o check
./check > glyphs_from_c
cmp glyphs_from_c font/glyphs.bin
