// Turns the score into what the choir is told to sing.
import ./carol { Vowel }
import ./pitch { Pitch, Voice }
import ./score { Score }

// A singer takes up this note, and holds it until their next cue.
pub data Cue { voice: Voice, pitch: Pitch, hertz: F64, vowel: Vowel }

// The notes that begin on a beat. If the choir has been silent, every singer comes in.
pub fn cues(score: Score, beat: Int, was_silent: Bool) -> List<Cue> {
  require 0 <= beat < score.beats.size
  claim every cue in result { cue.pitch == score.pitch(cue.voice, beat) }
  claim every cue in result { identical(cue.hertz, score.key.hertz(cue.pitch)) }
  claim every cue in result { cue.vowel == score.beats[beat].vowel }
  claim every voice: Voice {
    result.any(cue => cue.voice == voice) == (was_silent or score.starts_note(voice, beat))
  }

  claim never panics

  Voice.all.filter(voice => was_silent or score.starts_note(voice, beat)).map(voice => {
    pitch = score.pitch(voice, beat)
    Cue { voice, pitch, hertz: score.key.hertz(pitch), vowel: score.beats[beat].vowel }
  })
}
