// Reads the notes of any carol's tune, and the words that a player types.
import unicode
import ./carol { Vowel }
import ./limits { most_note_beats }
import ./pitch { Key, Pitch, Voice }

pub type TunePitch = Pitch where Voice.soprano.can_sing(it)
pub type NoteLength = Int where 1 <= it <= most_note_beats

pub data TuneNote { pitch: TunePitch, beats: NoteLength }

// Each complaint follows the note that it's about.
pub table Fault | complaint: Str {
  not_a_note    | "isn't a note. Write a capital from A to G and an octave, as in G4 or G4:3."
  out_of_range  | "is out of range. The tune goes from C4 up to A5."
  not_in_key    | "isn't in this key, which supplies its own sharps and flats."
  bad_length    | "needs a length of 1 to {most_note_beats} beats."
}

// Reads a note such as "G4", "F#4" or "Bb4:3".
pub fn read_note(text: Str, key: Key) -> TuneNote fails Fault {
  (spelling, length) = text.cut(':')
  name = pitch.parse_name(spelling) else fail Fault.not_a_note
  sung = name.pitch() else fail Fault.out_of_range
  step = TunePitch.of(sung) else fail Fault.out_of_range
  if name.sign != 0 and name.sign != key.accidental(name.letter) { fail Fault.not_in_key }
  TuneNote { pitch: step, beats: read_length(length else "1") else fail Fault.bad_length }
}

fn read_length(digits: Str) -> NoteLength? {
  if digits.size > 2 { return none }
  NoteLength.of(try digits.parse_digits(10))
}

// Splits a line's words into syllables as the songbook writes them, such as "Si-", "~" and "lent".
pub fn syllables(words: Str) -> List<Text> {
  var found = List<Text>(), gap = ""
  for character in words.chars {
    if character is '-' | '~' or character.is_space() {
      if character == '~' { found.push("~") }
      gap.push_char(character)
      continue
    }

    if edit found.last_where(it => it != "~") is some(previous) {
      if gap.is_empty() {
        previous.push_char(character)
        continue
      }

      if is_inside_word(gap) { previous.add("-") }
    }

    found.push("{character}")
    gap.clear()
  }

  found
}

fn is_inside_word(gap: Str) -> Bool {
  gap.starts_with("-") or gap.ends_with("-") or gap.bytes.all(it => it is '-' | '~')
}

// The vowel that a syllable is sung on, when the one before it was sung on `previous`.
pub fn vowel_of(syllable: Str, previous: Vowel) -> Vowel {
  if syllable == "~" { return previous }

  // This form has each accent apart from its letter.
  for letter in unicode.nfd(syllable).lower_ascii().bytes {
    match letter {
      'a' => return :a
      'e' => return :e
      'i' | 'y' => return :i
      'o' => return :o
      'u' => return :u
      else => {}
    }
  }

  :a
}
