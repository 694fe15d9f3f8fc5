// A longer frame counts as this long, so that a stall can't skip a stretch of the carol.
const longest_frame_ms = 250.0

// Counts the time that passes from frame to frame.
pub type Stopwatch { elapsed_ms: F64, last_frame: F64? = none }

pub fn Stopwatch.new(start_ms: Int) -> Stopwatch { Stopwatch { elapsed_ms: F64(start_ms) } }

// Returns the time so far, in whole milliseconds.
pub fn Stopwatch.read(edit self, frame: F64) -> Int {
  @elapsed_ms += min(frame - (@last_frame else frame), longest_frame_ms)
  @last_frame = frame
  @elapsed_ms.to_int_clamped()
}
