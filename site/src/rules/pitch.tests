test "pitches sound at their concert frequencies, with the key's sharp or flat" {
  expect Key.natural.hertz(19) == 440.0
  expect Key.natural.hertz(14).is_near(261.63, 0.01)
  expect Key.natural.hertz(20).is_near(493.88, 0.01)
  expect Key.one_flat.hertz(20).is_near(466.16, 0.01)
  expect Key.one_sharp.hertz(3).is_near(92.50, 0.01)
}

test "every pitch of every key has its own semitone, and each semitone its frequency" {
  (key, octave) = each(
    (Key.natural, [36, 38, 40, 41, 43, 45, 47]),
    (Key.one_flat, [36, 38, 40, 41, 43, 45, 46]),
    (Key.one_sharp, [36, 38, 40, 42, 43, 45, 47]),
  )

  for pitch in lowest..=highest {
    semitone = octave[pitch % 7] + 12 * (pitch / 7)
    expect key.semitone(pitch) == semitone
    expect key.hertz(pitch).is_near(440.0 * 1.059463094.powi(semitone - 69), 0.001)
  }
}

fn pitch_named(text: Str) -> Pitch? { (try parse_name(text)).pitch() }

test "only the names of pitches that the choir can sing are read" {
  expect pitch_named("C4") == 14 and pitch_named("F2") == 3 and pitch_named("A5") == 26
  expect pitch_named(each("E2", "B5", "H4", "C", "C44", "")) is none
}

test "a pitch is spelled with its key's sharp or flat" {
  expect Key.natural.spell(20) == "B" and Key.one_flat.spell(20) == "B♭"
  expect Key.one_sharp.spell(3) == "F♯"
}

test "each singer has their own range, and can sing both ends of it" {
  (voice, low_name, high_name) = each(
    (Voice.bass, "F2", "C4"),
    (Voice.tenor, "C3", "G4"),
    (Voice.alto, "G3", "D5"),
    (Voice.soprano, "C4", "A5"),
  )

  (some(low), some(high)) =
    (pitch_named(low_name), pitch_named(high_name)) else panic("not a pitch")
  for pitch in 0..30 { expect voice.can_sing(pitch) == (low <= pitch <= high) }
}
