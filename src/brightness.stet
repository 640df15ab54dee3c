// How bright the lights should be for the visibility.
must not panic

// A regulator's output, where 0 is off.
pub type Step = Int where 0 <= it <= 5

// In meters.
pub type Visibility = Int where it >= 0

// A row is inspected at full brightness, in any weather.
pub const inspection_step: Step = 5

pub table step_for(visibility: Visibility) -> Step {
  0..=799       => 5
  800..=1_499   => 4
  1_500..=2_999 => 3
  3_000..=4_999 => 2
  else          => 1
}

// No report of the visibility can switch the lights off, and a worse one never dims them.
pub proof fn worse_is_never_dimmer(worse: Visibility, better: Visibility) {
  require worse <= better

  claim step_for(worse) >= step_for(better) >= 1
}

test "the step changes at the edge of each band" {
  for (edge, below) in [(800, 5), (1_500, 4), (3_000, 3), (5_000, 2)] {
    expect step_for(edge - 1) == below
    expect step_for(edge) == below - 1
  }
}
