// A player's carol, arranged and ready to walk.
import ./arranger
import ./carol { Carol, Line }
import ./draft { Draft }
import ./harmony { Harmony }
import ./lamplighter
import ./manuscript { Manuscript }

// The draft is enough to make the carol again.
pub type Composition { pub readonly draft: Draft, pub readonly carol: Carol }
  claim 0 < @carol.beats.size <= 256

// Gives none if the draft has a mistake.
pub fn compose(draft: Draft) -> Composition? {
  :correct(written) = manuscript.read(draft) else return none
  tune = written.phrases.flat_map(phrase => phrase.map(it => it.note.pitch))
  var carol = set_out(written, try arranger.harmonize(tune, written.scale))
  carol.lanterns = try lamplighter.hang(carol)
  Composition { draft: draft.tidied(), carol }
}

// `chords` has one for each note of the tune.
fn set_out(written: Manuscript, chords: [Harmony]) -> Carol {
  var carol = Carol {
    key: written.scale.key,
    beat_ms: written.beat_ms,
    bar_beats: written.bar_beats,
  }

  var notes = 0
  for phrase in written.phrases {
    var line = Line { start: carol.beats.size, end: carol.beats.size, syllables: [] }
    for sung in phrase {
      carol.add_syllable(edit line, sung.text, sung.vowel, chords[notes], sung.note.beats)
      notes += 1
    }

    carol.lines.push(line)
  }

  carol
}
