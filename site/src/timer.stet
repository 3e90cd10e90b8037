// The times that a centrifuge can be set to.

// The step is in seconds.
pub table Timer | step: Int {
  seconds       | 1
  half_minutes  | 30
  minutes       | 60
}

// A timer that goes in seconds takes any time, and a spin has to be fitted to the others.
pub fn Timer.is_coarse(self) -> Bool { self is not :seconds }

pub spec fn Timer.can_be_set_to(self, seconds: Int) -> Bool { seconds > 0 and seconds % @step == 0 }

// The setting that's nearest to a time, or the longer of two that tie.
pub fn Timer.nearest(self, seconds: Size) -> Size {
  claim @can_be_set_to(result)
  claim every other: Int {
    if @can_be_set_to(other) and other != result {
      (gap, other_gap) = ((result - seconds).abs(), (other - seconds).abs())
      gap < other_gap or (gap == other_gap and result > other)
    }
  }

  max(@step, (seconds + @step / 2).round_down(@step))
}

expect [1, 89, 90, 120, 281].map(time => Timer.minutes.nearest(time)) == [60, 60, 120, 120, 300]
expect [14, 44, 45, 281].map(time => Timer.half_minutes.nearest(time)) == [30, 30, 60, 270]
expect Timer.seconds.nearest(281) == 281
