#!/bin/sh
# Output that can't be written is never reported as a success.
set -eu

if [ ! -w /dev/full ]; then
  echo "there's no /dev/full" > "$SKIP_FILE"
  exit
fi

# This is the compiled form of an empty module.
printf '\247\r\r\n\0\0\0\0\0\0\0\0\0\0\0\0' > lost.pyc
printf 'c\0\0\0\0\0\0\0\0\0\0\0\0\1\0\0\0\0\0\0\0s\6\0\0\0\227\0d\0S\0)\1N)\0)\0s\0\0\0\0' >> lost.pyc
printf 'z\0z\10<module>z\10<module>\1\0\0\0s\1\0\0\0\372s\0\0\0\0' >> lost.pyc
"$PROGRAM" lost.pyc > out

status=0
"$PROGRAM" lost.pyc > /dev/full 2> err || status=$?
test "$status" = 3
grep -q "output was lost" err
