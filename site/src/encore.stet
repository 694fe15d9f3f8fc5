// Sings a finished carol back.
import ./conductor
import ./rules/keepsake { Keepsake }
import ./rules/walk { lookahead_ms }

// How much of it has been heard. This is none while the singers are resting or drawing breath.
pub var now_ms: Int? = none

pub action sing(keepsake: Keepsake, breath: Duration) {
  restart if running

  conductor.feature(none)
  await sleep(breath)
  carol = keepsake.piece.carol()
  var stopwatch = await conductor.count_in(-lookahead_ms)
  var heard_ms = -1
  loop {
    sound_ms = stopwatch.read(await Window.next_frame())

    // If the delay grows, the picture stands still until the sound has caught up.
    heard_ms = max(heard_ms, sound_ms - conductor.delay_ms())
    if heard_ms >= carol.duration_ms() { break }
    if heard_ms >= 0 { @now_ms = heard_ms }
    conductor.conduct(keepsake.score, carol.beat_ms, sound_ms)
  }

  fall_silent()
}

pub fn stop() {
  sing.stop()
  fall_silent()
}

fn fall_silent() {
  conductor.hush()
  @now_ms = none
}
