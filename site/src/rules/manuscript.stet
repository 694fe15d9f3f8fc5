// Checks a draft, and gives either its carol's tune and words or all of its mistakes.
import unicode
import ./carol { Vowel }
import ./draft { Draft, DraftLine, Scale }
import ./limits {
  fewest_bar_beats, fewest_line_beats, fewest_lines, longest_beat_ms, most_bar_beats, most_beats,
  most_line_beats, most_line_characters, most_lines, most_title_characters, shortest_beat_ms,
}
import ./notation { TuneNote }
import ./pitch { Key }

pub type BarLength = Int where fewest_bar_beats <= it <= most_bar_beats
pub type Tempo = Int where shortest_beat_ms <= it <= longest_beat_ms

// One note of the tune, and the syllable that's sung to it.
pub data Sung { note: TuneNote, text: Text, vowel: Vowel }

pub type Phrase = List<Sung> where fewest_line_beats <= beats_in(it) <= most_line_beats

pub fn beats_in(phrase: [Sung]) -> Int { phrase.sum(it => Int(it.note.beats)) }

// A draft that has no mistakes.
pub type Manuscript {
  pub readonly scale: Scale,
  pub readonly bar_beats: BarLength,
  pub readonly beat_ms: Tempo,
  pub readonly phrases: List<Phrase>,
}
  claim 2 <= @phrases.size <= 8
  claim every phrase in @phrases { 8 <= beats_in(phrase) <= 48 }
  claim @phrases.sum(phrase => beats_in(phrase)) <= 256

pub type Field = title | bar_beats | beat_ms | lines | tune(line: Int) | words(line: Int)

pub data Mistake { field: Field, message: Text }

pub type Reading = correct(Manuscript) | faulty(List<Mistake>)

pub fn read(draft: Draft) -> Reading {
  var mistakes = List<Mistake>()
  if unicode.trim(draft.title).is_empty() or draft.title.char_count() > most_title_characters {
    message = "A title needs 1 to {most_title_characters} characters."
    mistakes.push(Mistake { field: :title, message })
  }

  bar_beats = BarLength.of(whole_number(draft.bar_beats) else 0)
  if bar_beats is none {
    message = "Give a whole number from {fewest_bar_beats} to {most_bar_beats}."
    mistakes.push(Mistake { field: :bar_beats, message })
  }

  beat_ms = Tempo.of(whole_number(draft.beat_ms) else 0)
  if beat_ms is none {
    message = "Give a whole number from {shortest_beat_ms} to {longest_beat_ms}."
    mistakes.push(Mistake { field: :beat_ms, message })
  }

  if not (fewest_lines <= draft.lines.size <= most_lines) {
    message = "A carol needs {fewest_lines} to {most_lines} lines."
    mistakes.push(Mistake { field: :lines, message })
    return :faulty(mistakes)
  }

  phrases = read_lines(draft, edit mistakes)
  if mistakes.is_empty() and bar_beats is some(bar) and beat_ms is some(beat) {
    return :correct(Manuscript { scale: draft.scale, bar_beats: bar, beat_ms: beat, phrases })
  }

  :faulty(mistakes)
}

fn whole_number(text: Str) -> Int? {
  digits = unicode.trim(text)
  if digits.size > 4 { none } else { digits.parse_digits(10) }
}

// A line that has a mistake is left out.
fn read_lines(draft: Draft, edit mistakes: List<Mistake>) -> List<Phrase> {
  require draft.lines.size <= most_lines
  claim mistakes.size >= old mistakes.size
  claim if mistakes.is_empty() {
    result.size == draft.lines.size and result.sum(phrase => beats_in(phrase)) <= most_beats
  }

  var phrases = List<Phrase>(), beats = 0, vowel = Vowel.a
  for index, line in draft.lines {
    invariant if mistakes.is_empty() {
      phrases.size == index and phrases.sum(phrase => beats_in(phrase)) == beats <= most_beats
    }

    notes = read_tune(line, index, draft.scale.key, edit mistakes)
    syllables = read_words(line, index, edit mistakes)
    tune = notes else continue
    length = tune.sum(note => Int(note.beats))
    if not (fewest_line_beats <= length <= most_line_beats) {
      found = length.with_noun("beat", "beats")
      message = "This line has {found}, and needs {fewest_line_beats} to {most_line_beats}."
      mistakes.push(Mistake { field: :tune(index), message })
      continue
    }

    if beats <= most_beats < beats + length {
      message =
        "This line takes the carol to {beats + length} beats, and it can have at most {most_beats}."
      mistakes.push(Mistake { field: :tune(index), message })
    }

    beats += length
    texts = syllables else continue
    var phrase = List<Sung>()
    for at, note in tune {
      vowel = notation.vowel_of(texts[at], vowel)
      phrase.push(Sung { note, text: texts[at], vowel })
    }

    phrases.push(phrase)
  }

  phrases
}

fn read_tune(
  line: DraftLine,
  index: Int,
  key: Key,
  edit mistakes: List<Mistake>,
) -> List<TuneNote>? {
  claim mistakes.size >= old mistakes.size
  claim if result is some(notes) {
    notes.size == unicode.words(line.tune).size
  } else {
    not mistakes.is_empty()
  }

  names = unicode.words(line.tune)
  var notes = List<TuneNote>()
  for name in names {
    note = notation.read_note(name, key) catch fault {
      mistake = Mistake { field: :tune(index), message: "“{name}” {fault.complaint}" }
      if not mistakes.has(mistake) { mistakes.push(mistake) }
      continue
    }

    notes.push(note)
  }

  if notes.size == names.size { notes } else { none }
}

// A faulty note needs its syllable too, so that one slip isn't reported twice.
fn read_words(line: DraftLine, index: Int, edit mistakes: List<Mistake>) -> List<Text>? {
  claim mistakes.size >= old mistakes.size
  claim if result is some(texts) {
    texts.size == unicode.words(line.tune).size
  } else {
    not mistakes.is_empty()
  }

  length = line.words.char_count()
  if length > most_line_characters {
    message = "These words have {length} characters, and can have at most {most_line_characters}."
    mistakes.push(Mistake { field: :words(index), message })
    return none
  }

  notes = unicode.words(line.tune).size
  if unicode.trim(line.words).is_empty() { return List.filled(notes, Text("la")) }
  found = notation.syllables(line.words)
  if found.size == notes { return found }
  counts = "{found.size.with_noun("syllable", "syllables")} for {notes.with_noun("note", "notes")}"
  message = "There {if found.size == 1 { "is" } else { "are" }} {counts}."
  mistakes.push(Mistake { field: :words(index), message })
  none
}
