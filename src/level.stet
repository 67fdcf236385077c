// What a pixel holds, as a whole number of steps. A raw reading is a u16, whose steps are counts. A
// corrected one is an i32 with far finer steps, and may be negative or above 65,535 counts.

import ./calibration { steps_per_count }

pub trait Level: Number + Plain {
  const per_count: Int
  steps(self) -> Int
  of_steps(steps: Int) -> Self
}

// Rounds it to whole counts.
pub inline fn Level.counts(self) -> Int {
  (@steps() + Self.per_count / 2).floor_div(Self.per_count)
}

u16 is Level {
  per_count = 1
  inline fn steps(self) -> Int { self }
  inline fn of_steps(steps: Int) -> u16 { u16(steps) }
}

i32 is Level {
  per_count = steps_per_count
  inline fn steps(self) -> Int { self }
  inline fn of_steps(steps: Int) -> i32 { i32(steps) }
}
