import ./harmony { Harmony }
import ./pitch { Pitch, Voice }

test "Silent Night opens on G, A, G and a long E" {
  beats = Song.silent_night.carol().beats[..12]
  expect beats.map(beat => beat.harmony.soprano) == [18, 18, 18, 19, 18, 18, 16, 16, 16, 16, 16, 16]
  expect beats[..7].map(beat => beat.onset)
    == [:line, :nothing, :nothing, :syllable, :syllable, :nothing, :bar]
}

test "every line fills whole bars" {
  expect Song.all.map(song => song.carol().lines.map(line => line.end - line.start))
    == [[24, 24, 24, 24, 24, 24], [32, 32, 32, 32], [24, 24, 24, 27]]
}

test "every syllable has one vowel, one note and one chord" {
  for line in silent_night + midwinter + three_kings {
    syllables = line.words.words().list().size
    for part in [line.vowels, line.tune, line.chords] {
      expect part.words().list().size == syllables
    }
  }
}

test "every written chord has its root and its third, and isn't sour" {
  carol = each(Song.silent_night, Song.midwinter, Song.three_kings).carol()
  for beat in carol.beats {
    letters = Voice.all.map(voice => beat.harmony.pitch(voice) % 7)
    expect letters.has(beat.harmony.root) and letters.has((beat.harmony.root + 2) % 7)
    expect beat.harmony.root != carol.key.sour_root
  }
}

// The claims would let all four singers share one letter, which is no chord at all.
test "however often a carol's chords are bent, each has two different notes or more" {
  set_time_limit(120s)
  carol = each(Song.all).carol()
  var waiting = carol.beats.map(beat => (beat.harmony, beat.tune))
  var seen = Set<(Harmony, Pitch)>()
  while waiting.pop() is some((chord, tune)) {
    if seen.has((chord, tune)) { continue }
    seen.add((chord, tune))
    expect Voice.all.any(voice => chord.pitch(voice) % 7 != chord.bass % 7)
    for voice in Voice.all {
      for pitch in [chord.pitch(voice) - 1, chord.pitch(voice) + 1] {
        if voice.can_sing(pitch) {
          waiting.push((chord.bent(voice, pitch, carol.key, tune), tune))
        }
      }
    }
  }
}

test "lanterns hang in the order that they're reached" {
  for song in Song.all {
    beats = song.carol().lanterns.map(lantern => lantern.beat)
    expect beats == beats.sorted()
  }
}

test "each carol's last lantern is on a written ribbon" {
  (song, beat, voice, name) = each(
    (Song.silent_night, 142, Voice.alto, "G3"),
    (Song.midwinter, 126, Voice.soprano, "F4"),
    (Song.three_kings, 96, Voice.soprano, "G4"),
  )
  height = song.carol().beats[beat].harmony.pitch(voice)
  expect pitch.parse_name(name)?.pitch() == height
  expect song.carol().lanterns.last() == carol.Lantern { beat, pitch: height }
}

test "each carol's ending begins with its last note" {
  expect Song.all.map(song => song.carol().ending()) == [132, 120, 93]
}

// If this fails, links that have been sent sing other notes.
test "each line of the three carols begins on the chord that its links rely on" {
  (song, starts, chords) = each<(Song, List<Int>, List<Text>)>(
    (
      :silent_night,
      [0, 24, 48, 72, 96, 120],
      ["C3 G3 E4 G4", "G2 D3 B3 D5", "F2 F3 C4 A4", "F3 A3 C4 A4", "G2 D3 B3 D5", "C3 G3 E4 C5"],
    ),
    (:midwinter, [0, 32, 64, 96], ["F3 C4 F4 A4", "F2 F3 C4 A4", "B♭2 F3 D4 B♭4", "F3 A3 C4 A4"]),
    (:three_kings, [0, 24, 48, 72], ["E3 B3 G4 B4", "E3 G3 B3 G4", "G3 B3 D4 G4", "E3 G3 B3 G4"]),
  )
  carol = song.carol()
  expect carol.lines.map(line => line.start) == starts
  for index, start in starts {
    notes = Voice.all.map(voice => carol.beats[start].harmony.pitch(voice))
    expect notes.map(note => "{carol.key.spell(note)}{2 + note / 7}").join(" ") == chords[index]
  }
}
