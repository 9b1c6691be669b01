// The parts of the ending, in seconds since the ribbon was cut.

pub table Act | start: F64 | end: F64 {
  snipping    | 0.0        | 0.9
  rolling     | 0.7        | 2.4
  unwinding   | 3.6        | 9.0
  marking     | 9.0        | 9.5
}

pub const ending_time = Act.marking.end

// This eases from 0 before the act to 1 after it.
pub fn Act.progress(self, since_cut: F64) -> F64 {
  share = ((since_cut - @start) / (@end - @start)).clamp(0.0, 1.0)
  share * share * (3.0 - 2.0 * share)
}

expect Act.all.all(act => act.progress(0.0) == 0.0 and act.progress(ending_time) == 1.0)
