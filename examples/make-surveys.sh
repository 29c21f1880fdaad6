#!/bin/sh
# Makes up native.csv, on.csv and off.csv in the current folder, for a line of LENGTH meters.
# Usage: make-surveys.sh [LENGTH]
set -eu

awk -v meters="${1:-2400}" '
  function bump(x, center, width) { return exp(-((x - center) / width) ^ 2) }
  function noise(size) { return (rand() - 0.5) * size }

  BEGIN {
    srand(1)
    header = "chainage_m,potential_mv,marker"
    print header > "native.csv"; print header > "on.csv"; print header > "off.csv"

    for (at = 0; at <= meters; at += 2) {
      x = at % 2400  # The same features come up every 2.4 km.
      native = -610 + 28 * sin(at / 170) + 11 * sin(at / 43) - 45 * bump(x, 1530, 50)
      shift = 215 + 25 * sin(at / 260) - 150 * bump(x, 520, 75) - 205 * bump(x, 1530, 110) \
        - 185 * bump(x, 2130, 22)
      post = at % 300 == 0 ? sprintf("KP %.1f", at / 1000) : ""

      # The old crew started from another zero, its wheel drifted, and it missed a flooded field.
      if (x < 960 || x > 1040)
        printf "%.1f,%d,%s\n", 35 + at * 1.018 + 6 * sin(at / 400), native + noise(6),
          at == 750 ? "Old fence" : post > "native.csv"

      # This year there is a road across the second low spot.
      if (x > 1560 && x < 1590) continue
      if (at == 1960) post = "New valve"
      printf "%d,%d,%s\n", at, native - shift + noise(5), post > "off.csv"
      printf "%d,%d,%s\n", at, native - 1.6 * shift - 90 + noise(12), post > "on.csv"
    }
  }'
