// A carol as it's written. The page's own are made in songbook.stet, and a player's in
// composition.stet.
import ./harmony { Harmony }
import ./pitch { Key, Pitch }

pub type Vowel = a | e | i | o | u

// The largest thing that begins on a beat.
pub type Onset = nothing | syllable | bar | line

// The smallest unit of a carol. `tune` stays as it was written, however the harmony is bent.
pub data Beat { harmony: Harmony, tune: Pitch, vowel: Vowel, onset: Onset }

// What the soprano sings on a beat, and whether that's a new note.
pub spec fn Beat.as_sung(self) -> (Int, Bool) { (@harmony.soprano, @onset != :nothing) }

pub spec fn held(pitch: Int, beats: Int) -> [(Int, Bool)] {
  range_list(0, beats).map(beat => (pitch, beat == 0))
}

// These run from the beat `start` up to the beat `end`, which they don't include.
pub data Syllable { text: Text, start: Int, end: Int }
pub data Line { start: Int, end: Int, syllables: List<Syllable> }

// How a syllable reads in its line. In its text, a hyphen joins it to the next, and a tilde
// stands for the last syllable carried on to a new note.
pub fn Syllable.spelling(self) -> Text {
  if @text == "~" { return "" }
  if @text.strip_suffix("-") is some(stem) { stem } else { "{@text} " }
}

pub data Lantern { beat: Int, pitch: Pitch }

pub type BeatLength = Int where 200 <= it <= 1000

pub data Carol {
  key: Key,
  beat_ms: BeatLength,
  bar_beats: Int,
  beats: List<Beat> = [],
  lines: List<Line> = [],
  lanterns: List<Lantern> = [],
}

pub fn Carol.duration_ms(self) -> Int { @beats.size * @beat_ms }

// The first beat of the tune's last note. From there on, the singers keep to what's written.
pub fn Carol.ending(self) -> Int {
  claim 0 <= result < max(@beats.size, 1)
  claim result == 0 or @beats[result].onset != :nothing
  claim every beat in result + 1..@beats.size { @beats[beat].onset == :nothing }

  @beats.find_last_where(beat => beat.onset != :nothing) else 0
}

pub spec fn Carol.has_whole_lines(self) -> Bool {
  @beats.size <= 256 and every line in @lines { 0 <= line.start < line.end <= @beats.size }
}

// The line that's sung on a beat. Before the carol that's the first, and after it the last.
pub fn Carol.line_at(self, beat: Int) -> read Line {
  @lines[@lines.find_last_where(line => line.start <= beat) else 0]
}

// Adds `length` beats to the carol, and to `line`, which is the one that it has got to.
pub fn Carol.add_syllable(
  edit self,
  edit line: Line,
  text: Str,
  vowel: Vowel,
  chord: Harmony,
  length: Int,
) {
  require 0 < length and 0 <= line.start <= line.end and 0 < @bar_beats
  claim @beats.map(it => it.as_sung())
    == old @beats.map(it => it.as_sung()) + held(chord.soprano, length)
  claim @beats.size == old @beats.size + length
  claim identical(self, Carol { ..old self, beats: @beats })
  claim line.start == old line.start and line.end == @beats.size

  first = Beat {
    harmony: chord,
    tune: chord.soprano,
    vowel,
    onset: @onset_at(line.end - line.start),
  }

  @beats.push(first)
  @beats.grow_by(length - 1, Beat { ..first, onset: :nothing })
  line.syllables.push(Syllable { text, start: line.end, end: @beats.size })
  line.end = @beats.size
}

fn Carol.onset_at(self, beats_into_line: Int) -> Onset {
  if beats_into_line == 0 { return :line }
  if beats_into_line % @bar_beats == 0 { :bar } else { :syllable }
}
