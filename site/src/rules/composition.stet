// A player's carol, arranged and ready to walk.
import ./arranger
import ./carol { Carol, Line, held }
import ./draft { Draft }
import ./harmony { Harmony }
import ./lamplighter
import ./manuscript { Manuscript, Phrase, Sung, beats_in }
import ./notation { TunePitch }

// The draft is enough to make the carol again.
pub type Composition { pub readonly draft: Draft, pub readonly carol: Carol }
  claim 0 < @carol.beats.size <= 256
  // A lantern on the first beat would light while the wren was still waiting for it.
  claim every lantern in @carol.lanterns { 0 < lantern.beat }

// Gives none if the draft has a mistake.
pub fn compose(draft: Draft) -> Composition? {
  // The soprano has each note of the tune for its own beats, and sings it afresh.
  claim if result is some(composition) {
    manuscript.read(draft) is :correct(written)
      and composition.carol.beats.map(it => it.as_sung()) == tune_of(written.phrases)
      and composition.carol.key == written.scale.key
      and composition.carol.beat_ms == written.beat_ms
  }

  :correct(written) = manuscript.read(draft) else return none
  tune = pitches_in(written.phrases)
  var carol = set_out(written, try arranger.harmonize(tune, written.scale))
  carol.lanterns = try lamplighter.hang(carol)
  Composition { draft: draft.tidied(), carol }
}

spec fn tune_of(phrases: [Phrase]) -> [(Int, Bool)] { phrases.flat_map(phrase => notes_of(phrase)) }

spec fn notes_of(phrase: [Sung]) -> [(Int, Bool)] {
  phrase.flat_map(it => held(it.note.pitch, it.note.beats))
}

spec fn pitches_of(phrases: [Phrase]) -> [TunePitch] {
  phrases.flat_map(phrase => phrase.map(it => it.note.pitch))
}

spec fn is_under(chords: [Harmony], tune: [TunePitch]) -> Bool {
  chords.size == tune.size and every index in 0..tune.size { chords[index].soprano == tune[index] }
}

fn pitches_in(phrases: [Phrase]) -> List<TunePitch> {
  claim result == pitches_of(phrases)
  claim result.size <= phrases.sum(it => beats_in(it))

  var tune = List<TunePitch>()
  for index, phrase in phrases {
    invariant tune.size <= phrases[..index].sum(it => beats_in(it))

    tune.append(phrase.map(it => it.note.pitch))
  }

  tune
}

fn set_out(written: Manuscript, chords: [Harmony]) -> Carol {
  proved require is_under(chords, pitches_of(written.phrases))
  claim result.beats.map(it => it.as_sung()) == tune_of(written.phrases)
  claim result.has_whole_lines() and 0 < result.beats.size
  claim result.key == written.scale.key and result.beat_ms == written.beat_ms

  var carol = Carol {
    key: written.scale.key,
    beat_ms: written.beat_ms,
    bar_beats: written.bar_beats,
  }

  var notes = 0
  for index, phrase in written.phrases {
    invariant is_under(chords[notes..], pitches_of(written.phrases[index..]))
    invariant carol.beats.size == written.phrases[..index].sum(it => beats_in(it))

    add_phrase(edit carol, phrase, chords[notes..notes + phrase.size])
    notes += phrase.size
  }

  carol
}

fn add_phrase(edit carol: Carol, phrase: Phrase, chords: [Harmony]) {
  require 0 < carol.bar_beats and chords.size == phrase.size
  require every index in 0..phrase.size { chords[index].soprano == phrase[index].note.pitch }
  claim carol.beats.map(it => it.as_sung())
    == old carol.beats.map(it => it.as_sung()) + notes_of(phrase)
  claim carol.beats.size == old carol.beats.size + beats_in(phrase)
  claim if old carol.has_whole_lines() and carol.beats.size <= 256 { carol.has_whole_lines() }
  claim identical(carol, Carol { ..old carol, beats: carol.beats, lines: carol.lines })

  var line = Line { start: carol.beats.size, end: carol.beats.size, syllables: [] }
  for index, sung in phrase {
    carol.add_syllable(edit line, sung.text, sung.vowel, chords[index], sung.note.beats)
  }

  carol.lines.push(line)
}
