#!/bin/sh
# Files that make marshal crash or exhaust the memory are refused, and nothing is printed for them.
set -eu

expect_refused() {
  printf '\247\r\r\n\0\0\0\0\0\0\0\0\0\0\0\0'"$1" > lost.pyc
  status=0
  "$PROGRAM" lost.pyc > out 2> err || status=$?
  test "$status" = 2
  test ! -s out
  grep -q "lost.pyc is refused: it can't be loaded: .*$2" err
}

# A tuple that holds a set that holds the tuple.
expect_refused '\251\002r\0\0\0\0>\001\0\0\0r\0\0\0\0' 'Python crashed'

# A tuple that claims to have two billion items.
expect_refused '(\377\377\377\177' 'a size is larger'
