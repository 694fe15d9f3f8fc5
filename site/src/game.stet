// The state of the page, and the clock that drives it.
import ./conductor
import ./rules/songbook { Song }
import ./rules/stage { Stage }
import ./rules/walk { Move, Walk }

// A frame that takes longer than this counts as this long, so a stall can't skip a stretch of
// carol.
const longest_frame_ms = 250.0

pub type Phase = choosing | walking | paused

pub var phase = Phase.choosing
pub var journey = Walk(:silent_night)
pub var stage = Stage.fitting(Window.size())

var is_hop_held = false

// How many beats have been sung, with the fraction of this one.
pub live position = F64(max(@journey.now_ms, 0)) / F64(@journey.beat_ms)

pub fn begin(song: Song) {
  conductor.hush()
  conductor.wake()
  @journey = Walk(song)
  @is_hop_held = false
  @phase = :walking
}

pub fn pause() {
  // A key that's let go during the pause may never be reported.
  @is_hop_held = false
  if @phase != :walking { return }
  conductor.hush()
  @phase = :paused
}

pub fn resume() {
  if @phase != :paused { return }
  conductor.wake()
  @phase = :walking
}

pub fn leave() {
  conductor.hush()
  @journey = Walk(:silent_night)
  @phase = :choosing
}

pub fn make(move: Move) {
  if @phase == :walking { @journey.make(move) }
}

pub fn hold_hop(is_held: Bool) { @is_hop_held = is_held }

task walk_on {
  run while @phase == :walking

  var time = F64(@journey.now_ms), last_frame = await Window.next_frame()
  while not @journey.is_over() {
    now = await Window.next_frame()
    time += min(now - last_frame, longest_frame_ms)
    last_frame = now
    advance(time.to_int_clamped())
  }

  leave()
}

fn advance(time_ms: Int) {
  already_lit = @journey.lightings.size
  if @is_hop_held { @journey.make(:hop) }
  @journey.run_until(time_ms)
  conductor.feature(@journey.voice)
  conductor.conduct(@journey.score, @journey.beat_ms, @journey.now_ms)
  for lighting in @journey.lightings[already_lit..] {
    conductor.ring(@journey.score.key.hertz(lighting.lantern.pitch))
  }
}

task follow_window {
  loop {
    await Window.wait_for(["resize"])
    @stage = Stage.fitting(Window.size())
  }
}

task pause_when_away {
  loop {
    await Window.wait_for(["blur", "visibilitychange"])
    pause()
  }
}
