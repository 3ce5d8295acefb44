#!/bin/sh
# An input isn't overwritten when a link or another spelling hides that it's one of the outputs.
set -e

# Runs $PROGRAM on the font at $1, which has to be refused and left as it is.
expect_refusal() {
  status=0
  "$PROGRAM" "$1" -o "$2" 2> error || status=$?
  test $status = 2
  echo "bigfont: $1 is an input, and would be overwritten" | diff - error
  cmp original "$1"
  test "$(ls -A out)" = font.h
}

printf 'chars ?\n#\n' > original
mkdir out
cp original out/font.h
ln -s out/font.h soft
ln out/font.h hard
ln -s out linked_folder

expect_refusal out/font.h ./out/
expect_refusal out/font.h linked_folder
expect_refusal soft out
expect_refusal hard out
