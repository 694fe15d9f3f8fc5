// The notes that can be sung, and the singers who sing them.

pub const lowest = 3
pub const highest = 26

// A pitch counts steps of the scale up from the C two octaves below middle C, as the lines and
// spaces of a stave do. The choir reaches from F2 to A5.
pub type Pitch = Int where lowest <= it <= highest

// A pitch without its octave. C is 0, D is 1, and so on up to B.
pub type Letter = Int where 0 <= it < 7

const letter_names = "CDEFGAB"
const semitones_above_c = [0, 2, 4, 5, 7, 9, 11]

// The ranges are staggered, so that whatever one singer holds, there's room for the other three.
pub table Voice | low: Pitch | high: Pitch {
  bass          | 3          | 14
  tenor         | 7          | 18
  alto          | 11         | 22
  soprano       | 14         | 26
}

pub fn Voice.can_sing(self, pitch: Int) -> Bool { @low <= pitch <= @high }

pub table Voice.above(self) -> Voice? {
  :bass    => :tenor
  :tenor   => :alto
  :alto    => :soprano
  :soprano => none
}

pub table Voice.below(self) -> Voice? {
  :bass    => none
  :tenor   => :bass
  :alto    => :tenor
  :soprano => :alto
}

// A key signature. The triad on its `sour_root` is diminished, so the choir never chooses that one.
pub table Key | sour_root: Letter {
  natural     | 6
  one_flat    | 2
  one_sharp   | 3
}

// How many semitones the key raises a letter by.
pub table Key.accidental(self, letter: Letter) -> Int {
  :one_flat  | 6 => -1
  :one_sharp | 3 => 1
  _          | _ => 0
}

// The pitch's number on a keyboard, where middle C is 60.
pub fn Key.semitone(self, pitch: Pitch) -> Int {
  letter = pitch % 7
  36 + pitch / 7 * 12 + semitones_above_c[letter] + @accidental(letter)
}

// A higher pitch always sounds higher, and one step is a semitone or a tone.
claim every key: Key {
  every pitch in lowest..highest { 1 <= key.semitone(pitch + 1) - key.semitone(pitch) <= 2 }
}

// Of the triads in a key's scale, the one on its `sour_root` is the only one that isn't major or
// minor, which is a third of three or four semitones inside a fifth of seven.
claim every key: Key {
  every root in lowest..=highest - 4 {
    third = key.semitone(root + 2) - key.semitone(root)
    fifth = key.semitone(root + 4) - key.semitone(root)
    (3 <= third <= 4 and fifth == 7) == (root % 7 != key.sour_root)
  }
}

pub fn Key.hertz(self, pitch: Pitch) -> F64 { 440.0 * (F64(@semitone(pitch) - 69) / 12.0).exp2() }

// The pitch's name without its octave, such as "G" or "B♭".
pub fn Key.spell(self, pitch: Pitch) -> Text {
  letter = pitch % 7
  "{letter_names[letter..letter + 1]}{["♭", "", "♯"][@accidental(letter) + 1]}"
}

pub fn parse_letter(name: u8) -> Letter? { Letter.of(try letter_names.bytes.find(name)) }

// `sign` is the semitones that a sharp or a flat raises the letter by.
pub data PitchName { letter: Letter, sign: Int, octave: Int } where 0 <= octave <= 9

// Reads a name such as "G4", "F#4" or "Bb4".
pub fn parse_name(text: Str) -> PitchName? {
  (letter, sign, octave) = match text.bytes {
    [first, last] => (first, 0, last)
    [first, '#', last] => (first, 1, last)
    [first, 'b', last] => (first, -1, last)
    else => return none
  }

  PitchName { letter: try parse_letter(letter), sign, octave: Int(try octave.to_digit(10)) }
}

// Gives none if the choir can't sing it. Sharps and flats are left to the key.
pub fn PitchName.pitch(self) -> Pitch? { Pitch.of((@octave - 2) * 7 + @letter) }
