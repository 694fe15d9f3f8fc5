// A carol as it's written, and how four parts are arranged from its tune and chords.
import ./harmony { Harmony }
import ./pitch { Key, Letter, Pitch, Voice }

pub type Vowel = a | e | i | o | u

// The largest thing that begins on a beat.
pub type Onset = nothing | syllable | bar | line

// The smallest unit of a carol. `tune` stays as it was written, however the harmony is bent.
pub data Beat { harmony: Harmony, tune: Pitch, vowel: Vowel, onset: Onset }

// What the soprano sings on a beat, and whether that's a new note.
pub spec fn Beat.as_sung(self) -> (Int, Bool) { (@harmony.soprano, @onset != :nothing) }

pub spec fn held(pitch: Int, beats: Int) -> [(Int, Bool)] {
  range_list(0, beats).map(beat => (pitch, beat == 0))
}

// These run from the beat `start` up to the beat `end`, which they don't include.
pub data Syllable { text: Text, start: Int, end: Int }
pub data Line { start: Int, end: Int, syllables: List<Syllable> }

// How a syllable reads in its line. In the notation, a hyphen joins it to the next, and a tilde
// stands for the last syllable carried on to a new note.
pub fn Syllable.spelling(self) -> Text {
  if @text == "~" { return "" }
  if @text.strip_suffix("-") is some(stem) { stem } else { "{@text} " }
}

pub data Lantern { beat: Int, pitch: Pitch }

pub type BeatLength = Int where 200 <= it <= 1000

pub data Carol {
  key: Key,
  beat_ms: BeatLength,
  bar_beats: Int,
  beats: List<Beat> = [],
  lines: List<Line> = [],
  lanterns: List<Lantern> = [],
}

// One line of a carol. The first four fields each have one word for each syllable. A note of the
// tune is written "G4:3", with its length in beats.
pub data Notation { words: Text, vowels: Text, tune: Text, chords: Text, lanterns: List<Hook> }

// Hangs a lantern `steps` above the written note of `voice`, on a beat that's counted in its line.
pub data Hook { beat: Int, voice: Voice, steps: Int }

// Carols are arranged when the page is built, so a slip in the notation fails the build.
pub fn arrange(key: Key, beat_ms: BeatLength, bar_beats: Int, lines: [Notation]) -> Carol {
  var carol = Carol { key, beat_ms, bar_beats }
  for line in lines { carol.add_line(line) }
  carol
}

pub fn Carol.duration_ms(self) -> Int { @beats.size * @beat_ms }

// The first beat of the tune's last note. From there on, the singers keep to what's written.
pub fn Carol.ending(self) -> Int {
  claim 0 <= result < max(@beats.size, 1)
  claim result == 0 or @beats[result].onset != :nothing
  claim every beat in result + 1..@beats.size { @beats[beat].onset == :nothing }

  @beats.find_last_where(beat => beat.onset != :nothing) else 0
}

pub spec fn Carol.has_whole_lines(self) -> Bool {
  @beats.size <= 256 and every line in @lines { 0 <= line.start < line.end <= @beats.size }
}

// The line that's sung on a beat. Before the carol that's the first, and after it the last.
pub fn Carol.line_at(self, beat: Int) -> read Line {
  @lines[@lines.find_last_where(line => line.start <= beat) else 0]
}

fn Carol.add_line(edit self, notation: Notation) {
  (vowels, tune) = (notation.vowels.words().list(), notation.tune.words().list())
  chords = notation.chords.words().list()
  var line = Line { start: @beats.size, end: @beats.size, syllables: [] }
  for index, text in notation.words.words() {
    (note, length) = read_note(tune[index]) else panic("{tune[index]} isn't a note")
    root = pitch.parse_letter(chords[index][0]) else panic("{chords[index]} isn't a chord")
    vowel = Vowel.from_name(vowels[index]) else panic("{vowels[index]} isn't a vowel")
    @add_syllable(edit line, text, vowel, harmonize(note, root, @beats.last()?.harmony), length)
  }

  for hook in notation.lanterns { @hang(line.start + hook.beat, hook) }
  @lines.push(line)
}

// Adds `length` beats to the carol, and to `line`, which is the one that it has got to.
pub fn Carol.add_syllable(
  edit self,
  edit line: Line,
  text: Str,
  vowel: Vowel,
  chord: Harmony,
  length: Int,
) {
  require 0 < length and 0 <= line.start <= line.end and 0 < @bar_beats
  claim @beats.map(it => it.as_sung())
    == old @beats.map(it => it.as_sung()) + held(chord.soprano, length)
  claim @beats.size == old @beats.size + length
  claim identical(self, Carol { ..old self, beats: @beats })
  claim line.start == old line.start and line.end == @beats.size

  first = Beat {
    harmony: chord,
    tune: chord.soprano,
    vowel,
    onset: @onset_at(line.end - line.start),
  }

  @beats.push(first)
  @beats.grow_by(length - 1, Beat { ..first, onset: :nothing })
  line.syllables.push(Syllable { text, start: line.end, end: @beats.size })
  line.end = @beats.size
}

fn Carol.onset_at(self, beats_into_line: Int) -> Onset {
  if beats_into_line == 0 { return :line }
  if beats_into_line % @bar_beats == 0 { :bar } else { :syllable }
}

fn Carol.hang(edit self, beat: Int, hook: Hook) {
  @lanterns.push(Lantern { beat, pitch: @beats[beat].harmony.pitch(hook.voice) + hook.steps })
}

fn read_note(text: Str) -> (Pitch, Int)? {
  (name, some(length)) = text.cut(':') else return none
  (try pitch.parse_pitch(name), try length.to_int())
}

// Finds a full, open chord under a note of the tune, which is easy to reach from the last one.
fn harmonize(note: Pitch, root: Letter, previous: Harmony?) -> Harmony {
  harmony.voicings(root)
      .filter(choice => choice.soprano == note)
      .min_by(choice => 6 * choice.roughness() + unevenness(choice) + leap(previous, choice))
    else panic("the tune's note isn't in its chord")
}

// A chord is easiest to hear and to walk on when its voices are well spaced over a bass near C3.
pub fn unevenness(choice: Harmony) -> Int {
  (choice.soprano - choice.alto - 3).abs()
    + (choice.alto - choice.tenor - 4).abs()
    + (choice.tenor - choice.bass - 4).abs()
    + (choice.bass - 7).abs()
}

fn leap(previous: Harmony?, choice: Harmony) -> Int {
  previous.map(it => harmony.distance(it, choice)) else 0
}
