// The page's way to the speakers, which a test can replace in order to listen.
import browser
import ../rules/cue { Cue }
import ../rules/pitch { Voice }
import ./choir { Choir }

pub port Speakers {
  // A browser only allows sound after a click or a key press, so call this from a handler.
  wake()

  // Whether the browser has taken the sound away since then, as it does for a phone call.
  is_cut_off() -> Bool

  // How long the browser says that a sound takes to be heard once it has left the page, or else 0.
  delay_seconds() -> F64

  sing(cue: Cue, in_ms: Int)
  hush(in_ms: Int)
  chime(hertz: F64)
  mix(soloist: Voice?, is_muted: Bool)
}

// These stay empty, and the page stays silent, in a browser that has no Web Audio.
var context: AudioContext? = none
var singers: Choir? = none

fn time_in(ms: Int) -> F64 { (@context?.current_time else 0.0) + F64(ms) / 1000.0 }

// Sound that never starts isn't cut off, so the game can still be played in silence.
var has_started = false

action unsuspend(audio: AudioContext) {
  restart if running

  @has_started = false
  await audio.resume() catch _ { return }
  @has_started = true
}

pub data WebSpeakers {}

pub WebSpeakers is Speakers {
  fn wake(self) {
    if speakers.context is none and window.supports("AudioContext") {
      audio = AudioContext()
      speakers.singers = Choir(audio)
      speakers.context = audio
    }

    if speakers.context is some(audio) { unsuspend(audio) }
  }

  fn is_cut_off(self) -> Bool { speakers.has_started and speakers.context?.state != :running }

  fn delay_seconds(self) -> F64 {
    audio = speakers.context else return 0.0

    // Not every browser has this.
    audio.output_latency catch _ { 0.0 }
  }

  fn sing(self, cue: Cue, in_ms: Int) {
    at = time_in(in_ms)
    if edit speakers.singers is some(choir) { choir.sing(cue, at) }
  }

  fn hush(self, in_ms: Int) {
    at = time_in(in_ms)
    if edit speakers.singers is some(choir) { choir.hush(at) }
  }

  fn chime(self, hertz: F64) {
    if speakers.singers is some(choir) { choir.chime(hertz, time_in(0)) }
  }

  fn mix(self, soloist: Voice?, is_muted: Bool) {
    choir = speakers.singers else return
    choir.feature(soloist, time_in(0))
    choir.set_volume(if is_muted { 0.0 } else { 1.0 }, time_in(0))
  }
}
