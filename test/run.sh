#!/bin/sh
# Tries the built program, $PROGRAM, on a scene that's written out byte by byte.
set -eu

printf 'SCN1\024\0\0\0\0\0\0\0STRS\010\0\0\0\0\0\0\0\004\0\0\0/a/b' > tiny.scene
"$PROGRAM" list tiny.scene > listed
printf '28\t/a/b\n' | diff - listed
