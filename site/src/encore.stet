// Sings a finished carol back.
import ./conductor
import ./rules/keepsake { Keepsake }
import ./rules/walk { lookahead_ms }

// How far the singing has got. This is none while the singers are resting or drawing breath.
pub var now_ms: Int? = none

pub action sing(keepsake: Keepsake, breath: Duration) {
  restart if running

  conductor.feature(none)
  await sleep(breath)
  carol = keepsake.song.carol()
  var stopwatch = await conductor.count_in(-lookahead_ms)
  loop {
    now = stopwatch.read(await Window.next_frame())
    if now >= carol.duration_ms() { break }
    @now_ms = max(now, 0)
    conductor.conduct(keepsake.score, carol.beat_ms, now)
  }

  fall_silent()
}

pub fn stop() {
  sing.stop()
  fall_silent()
}

fn fall_silent() {
  conductor.hush()
  @now_ms = none
}
