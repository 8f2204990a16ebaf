#!/bin/sh
# Rolls back changes to a configuration of 50,000 lines, and then a deletion that takes 600 commands
# to undo. Each time, it then loads what was rolled back, and after that the original again.
set -eu

expect_loaded() {
  cp "state/copies/$1.cfg" wanted.cfg
  printf 'load %s\nconfirm\n' "$1" |
    "$PROGRAM" relay --state state "$PROGRAM" unit mast.cfg > output || { tail output; exit 1; }
  cmp wanted.cfg mast.cfg
}

# Takes the number of sections and of list entries, and the changes to make.
expect_rolled_back() {
  awk -v sections="$1" -v entries="$2" 'BEGIN {
    print "unit RU-1\npeers {"
    for (i = 1; i <= sections; i++) printf "  p%05d {\n    key = k%d\n  }\n", i, i
    print "}\nrules ["
    for (i = 1; i <= entries; i++) printf "  %d allow till-%d\n", i, i
    print "]\nend"
  }' > original.cfg
  cp original.cfg mast.cfg

  code=0
  printf '%b\nrollback\n' "$3" |
    "$PROGRAM" relay --state state "$PROGRAM" unit mast.cfg > output || code=$?
  [ "$code" = 3 ] || { tail output; exit 1; }
  cmp original.cfg mast.cfg

  expect_loaded undone
  if cmp -s original.cfg mast.cfg; then exit 1; fi
  expect_loaded before
  cmp original.cfg mast.cfg
}

expect_rolled_back 10000 20000 'move rules 1 20000\ndelete peers/p00007'
expect_rolled_back 200 200 'delete peers\ndelete rules'
