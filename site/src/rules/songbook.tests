import ./pitch { Voice }

test "Silent Night opens on G, A, G and a long E" {
  beats = Song.silent_night.carol().beats[..12]
  expect beats.map(beat => beat.harmony.soprano) == [18, 18, 18, 19, 18, 18, 16, 16, 16, 16, 16, 16]
  expect beats[..7].map(beat => beat.onset)
    == [:line, :nothing, :nothing, :syllable, :syllable, :nothing, :bar]
}

test "every line fills whole bars" {
  expect Song.all.map(song => song.carol().lines.map(line => line.end - line.start))
    == [[24, 24, 24, 24, 24, 24], [32, 32, 32, 32], [24, 24, 24, 27]]
}

test "every syllable has one vowel, one note and one chord" {
  for line in silent_night + midwinter + three_kings {
    syllables = line.words.words().list().size
    for part in [line.vowels, line.tune, line.chords] {
      expect part.words().list().size == syllables
    }
  }
}

test "every written chord has its root and its third, and isn't sour" {
  carol = each(Song.silent_night, Song.midwinter, Song.three_kings).carol()
  for beat in carol.beats {
    letters = Voice.all.map(voice => beat.harmony.pitch(voice) % 7)
    expect letters.has(beat.harmony.root) and letters.has((beat.harmony.root + 2) % 7)
    expect beat.harmony.root != carol.key.sour_root
  }
}

test "lanterns hang in the order that they're reached" {
  for song in Song.all {
    beats = song.carol().lanterns.map(lantern => lantern.beat)
    expect beats == beats.sorted()
  }
}
