// Gives the choir each beat of a score, a little before it's due.
import ./audio/speakers { Speakers }
import ./rules/carol { BeatLength }
import ./rules/cue
import ./rules/delay { Delay }
import ./rules/pitch { Voice }
import ./rules/score { Score }
import ./rules/stopwatch { Stopwatch }
import ./rules/walk { lookahead_ms }

pub var is_muted = false

var soloist: Voice? = none

// This is none while the choir is silent.
var next_beat: Int? = none

// Whether the choir has been told when to end its last chord.
var has_closed = false

pub fn wake() {
  // Speakers forget what they're told while they're asleep, which may have been to be silent.
  claim after Speakers.wake() returned _ { Speakers.mix called }

  Speakers.wake()
  Speakers.mix(@soloist, @is_muted)
}

// Lets one frame go by. Its time may be from before the speakers were woken, which can be slow, and
// the first notes would lose that much of their length.
pub fn count_in(start_ms: Int) -> Stopwatch {
  _ = await Window.next_frame()
  Stopwatch(start_ms)
}

// The browser's report may come late or change, so ask on every frame.
pub fn delay_ms() -> Delay { delay.from_report(Speakers.delay_seconds()) }

// Call this on every frame while the score is playing, with the moment that's leaving the page.
pub fn conduct(score: Score, beat_ms: BeatLength, now_ms: Int) {
  proved require now_ms + lookahead_ms < score.sung * beat_ms or score.sung == score.beats.size

  // The choir is only given notes that are past bending, each for the time of its own beat.
  claim before Speakers.sing(note, in_ms) {
    any beat in 0..score.sung {
      note.pitch == score.pitch(note.voice, beat) and in_ms == max(beat * beat_ms - now_ms, 0)
    }
  }

  // It's the frequency that the speakers sing.
  claim before Speakers.sing(note, _) { identical(note.hertz, score.key.hertz(note.pitch)) }

  // A walk starts before its first beat is due, when that beat can still be bent.
  last = min((now_ms + lookahead_ms).floor_div(beat_ms), score.beats.size - 1)
  for beat in (@next_beat else max(now_ms, 0) / beat_ms)..=last {
    for note in cue.cues(score, beat, @next_beat is none) {
      Speakers.sing(note, max(beat * beat_ms - now_ms, 0))
    }

    @next_beat = beat + 1
  }

  // The picture goes on until the last chord has been heard, so that can't wait for the picture.
  left_ms = score.beats.size * beat_ms - now_ms
  if left_ms <= lookahead_ms and not @has_closed {
    Speakers.hush(max(left_ms, 0))
    @has_closed = true
  }
}

pub fn hush() {
  if @next_beat is not none and not @has_closed { Speakers.hush(0) }
  @next_beat = none
  @has_closed = false
}

pub fn feature(voice: Voice?) {
  if voice == @soloist { return }
  @soloist = voice
  Speakers.mix(@soloist, @is_muted)
}

// A lantern rings two octaves above its ribbon.
pub fn ring(ribbon_hertz: F64) { Speakers.chime(ribbon_hertz * 4.0) }

pub fn toggle_mute() {
  @is_muted = not @is_muted
  Speakers.mix(@soloist, @is_muted)
}
