#!/bin/sh
# Runs the built program, $PROGRAM, in an empty folder.
set -eu

test "$("$PROGRAM" say '(x + 1)/2')" = 'the quantity X plus one, end quantity, over two'
