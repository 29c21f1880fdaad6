#!/bin/sh
# Runs the built program, $PROGRAM, on small surveys.
set -eu

printf 'chainage_m,potential_mv,marker\n0,-600,A\n5,-600,B\n' > survey.csv
"$PROGRAM" --native survey.csv --on survey.csv --off survey.csv | grep -q '</svg>'
"$PROGRAM" --help | grep -q usage
