#!/bin/sh
# Starts the relay on a console program that doesn't exist. A simulated machine has every program.
set -eu

code=0
echo 'delete dns' | "$PROGRAM" relay --state missing ./nope 2> errors || code=$?
[ "$code" = 1 ]
grep -q "the console program didn't start" errors
[ ! -e missing/trial.json ]
