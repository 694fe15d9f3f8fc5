// The state of the page, and the clock that drives it.
import router
import ./audio/speakers { Speakers }
import ./conductor
import ./controls
import ./drafts
import ./encore
import ./records
import ./rules/carol { Vowel }
import ./rules/draft { Draft }
import ./rules/keepsake { Keepsake }
import ./rules/piece { Piece }
import ./rules/stage { Stage }
import ./rules/walk { Move, Walk }
import ./sharing

// The last chord's echo dies away before the carol is sung back.
pub const breath_before_encore = 1800ms

pub type Phase = choosing | writing | walking | paused | finished(Keepsake)

pub var phase = sharing.from_address().map(keepsake => Phase.finished(keepsake)) else :choosing
pub var journey = Walk(:song(:silent_night))
pub var stage = Stage.fitting(Window.size())

// How many beats have been heard, with the fraction of this one.
pub live position = F64(max(@journey.now_ms, 0)) / F64(@journey.beat_ms)

// The vowel on the singers' lips, unless they're resting.
pub live vowel: Vowel? = match @phase {
  :finished(keepsake) =>
    encore.now_ms.map(ms => keepsake.score.beats[ms / keepsake.piece.carol().beat_ms].vowel)
  :writing | :paused => none
  :walking if @journey.now_ms < 0 => none
  else => @journey.score.beats[@journey.beat()].vowel
}

pub fn begin(piece: Piece) {
  encore.stop()
  sharing.leave_carol()
  conductor.wake()
  @journey = Walk(piece, conductor.delay_ms())
  controls.let_go_of_hop()
  @phase = :walking
}

pub fn pause() {
  controls.let_go_of_hop()
  if @phase != :walking { return }
  conductor.hush()
  @phase = :paused
}

pub fn resume() {
  if @phase != :paused { return }
  conductor.wake()
  @phase = :walking
}

pub fn leave() {
  encore.stop()
  sharing.leave_carol()
  @journey = Walk(:song(:silent_night))
  @phase = :choosing
}

pub fn open_editor() {
  leave()
  @phase = :writing
}

pub action edit_carol(written: Draft) {
  skip if running

  if await drafts.adopt(written) { open_editor() }
}

pub fn toggle_encore(keepsake: Keepsake) {
  if encore.sing.running { return encore.stop() }
  conductor.wake()
  encore.sing(keepsake, 0s)
}

pub fn make(move: Move) {
  if @phase == :walking { @journey.make(move) }
}

task walk_on {
  run while @phase == :walking

  var stopwatch = await conductor.count_in(@journey.sound_ms())
  while not @journey.is_over() { advance(stopwatch.read(await Window.next_frame())) }
  finish()
}

fn finish() {
  keepsake = Keepsake.of(@journey)
  conductor.hush()
  encore.sing(keepsake, breath_before_encore)
  if @journey.piece is :song(song) { records.note(song, @journey.lightings.size) }
  sharing.put_in_address(keepsake)
  @phase = :finished(keepsake)
}

fn advance(time_ms: Int) {
  already_lit = @journey.lightings.size
  if controls.is_hop_held { @journey.make(:hop) }
  @journey.run_until(time_ms, conductor.delay_ms())
  conductor.feature(@journey.voice)

  // While the wren is falling back for a longer delay, the walk may go a millisecond too far.
  conductor.conduct(@journey.score, @journey.beat_ms, min(time_ms, @journey.sound_ms()))
  for lighting in @journey.lightings[already_lit..] {
    conductor.ring(@journey.score.key.hertz(lighting.lantern.pitch))
  }
}

// Back and Forward go among the carols that the tab has shown, and a walk that they leave is kept.
task follow_history {
  restart on router.url

  if router.arrival != :back_forward { return }
  pause()
  encore.stop()
  if @journey.is_over() { @journey = Walk(:song(:silent_night)) }
  @phase = match sharing.from_address() {
    some(keepsake) => :finished(keepsake)
    none => if @journey.score.sung > 0 { :paused } else { :choosing }
  }
}

task follow_window {
  loop {
    await Window.wait_for(["resize"])
    @stage = Stage.fitting(Window.size())
  }
}

task pause_when_away {
  loop {
    await Window.wait_for(["blur", "visibilitychange"])
    pause()

    // A hidden tab has no frames to move the encore on, and its last chord would sound forever.
    if not Window.is_visible() { encore.stop() }
  }
}

// Going on wakes the speakers again.
task pause_when_cut_off {
  run while @phase == :walking or encore.sing.running

  while not Speakers.is_cut_off() { _ = await Window.next_frame() }
  pause()
  encore.stop()
}
