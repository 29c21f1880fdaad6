// Maps whole numbers to pixels, and chooses round numbers to label.

// `low` is drawn at the pixel `start`, and `high` at `end`.
pub data Axis { low: Int, high: Int, start: Int, end: Int } where low < high

pub fn Axis.pixel(self, value: Int) -> F64 {
  F64(@start) + F64(value - @low) / F64(@high - @low) * F64(@end - @start)
}

// Returns the multiples of 1, 2 or 5 times a power of ten that are at least `spacing` pixels apart.
pub fn Axis.ticks(self, spacing: Int) -> List<Int> {
  step = round_step(((@high - @low) * spacing).ceil_div(@end - @start))
  var ticks = List<Int>()
  for multiple in @low.ceil_div(step)..=@high.floor_div(step) { ticks.push(multiple * step) }
  ticks
}

fn round_step(at_least: Int) -> Int {
  var power = 1
  loop {
    for digit in [1, 2, 5] {
      if digit * power >= at_least { return digit * power }
    }

    power *= 10
  }
}

expect [0, 1, 2, 3, 6, 10, 11, 2001].map(round_step) == [1, 1, 2, 5, 10, 10, 20, 5000]
expect Axis { low: -10, high: 30, start: 100, end: 300 }.pixel(0) == 150
expect Axis { low: -1130, high: -590, start: 0, end: 300 }.ticks(100) == [-1000, -800, -600]
