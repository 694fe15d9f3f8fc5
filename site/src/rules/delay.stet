// How long a sound takes to reach the ears once it has left the page.

const longest_delay_ms = 500

pub type Delay = Int where 0 <= it <= longest_delay_ms

// A longer report counts as the longest delay, and one that isn't a length of time as none.
pub fn from_report(seconds: F64) -> Delay {
  (seconds * 1000.0).round().to_int_clamped(0, longest_delay_ms)
}

expect [0.0, 0.0324, 0.25, 0.5, 0.9, -0.04, F64.nan()].map(it => Int(from_report(it)))
  == [0, 32, 250, 500, 500, 0, 0]
