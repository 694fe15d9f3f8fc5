import ./carol { Syllable }

test "a note has a letter, an octave and a length, which is 1 if it's left out" {
  expect read_note("C4", :natural) == TuneNote { pitch: 14, beats: 1 }
  expect read_note("G4:3", :natural) == TuneNote { pitch: 18, beats: 3 }
  expect read_note("A5:16", :natural) == TuneNote { pitch: 26, beats: 16 }
}

test "a sharp or a flat is allowed just where the key has it, and changes nothing" {
  for key in Key.all {
    for letter in "CDEFGAB".chars {
      for sign in ["#", "b"] {
        if (key, "{letter}{sign}") is (:one_sharp, "F#") | (:one_flat, "Bb") {
          expect read_note("{letter}{sign}4:2", key) == read_note("{letter}4:2", key)
        } else {
          expect read_note("{letter}{sign}4:2", key) fails Fault.not_in_key
        }
      }
    }
  }
}

test "each kind of faulty note is told apart" {
  for text in ["H4", "g4", "G", "4", "G44", "G4,", "F##4", "F4#", ":2", "é4"] {
    expect read_note(text, :one_sharp) fails Fault.not_a_note
  }

  for text in ["B3", "B5", "C0", "C9"] {
    expect read_note(text, :one_sharp) fails Fault.out_of_range
  }

  for text in ["G4:0", "G4:17", "G4:", "G4:+2", "G4:1.5", "G4:2:2", "G4:99999999999999999999"] {
    expect read_note(text, :one_sharp) fails Fault.bad_length
  }
}

test "words are split at spaces and hyphens, and read as whole words again" {
  (words, count, reading) = each(
    ("Good King Wen-ces-las looked out,", 7, "Good King Wenceslas looked out, "),
    ("Si- ~ lent night", 4, "Silent night "),
    ("Si-~-lent night~ ~ now", 7, "Silent night now "),
    ("Glo~~ri -a", 5, "Gloria "),
    ("  snow\u{a0}on - snow--fall-\n", 4, "snow on snowfall "),
    ("~ <b> &", 3, "<b> & "),
    ("- --", 0, ""),
  )
  found = syllables(words)
  expect found.size == count
  expect found.map(text => Syllable { text, start: 0, end: 1 }.spelling()).join("") == reading
}

test vowel_of {
  "Good", :e    => :o
  "ly", :e      => :i
  "yon", :e     => :i
  "QUEEN-", :e  => :u
  "Bright-", :e => :i
  "ël", :o      => :e
  "É", :o       => :e
  "hmm", :e     => :a
  "雪", :e      => :a
  "~", :e       => :e
}
