// C3, G3, E4 and C5.
const c_major = Harmony { root: 0, bass: 7, tenor: 11, alto: 16, soprano: 21 }

test "pressing the bass from C to B turns C major into G major" {
  // The tenor's G already fits. The alto falls to D, and the soprano's C is between B and D.
  expect c_major.bent(:bass, 6, :natural, 22)
    == Harmony { root: 4, bass: 6, tenor: 11, alto: 15, soprano: 22 }
}

test "flicking the alto from E to F turns C major into F major, which keeps the tune" {
  expect c_major.bent(:alto, 17, :natural, 21)
    == Harmony { root: 3, bass: 7, tenor: 12, alto: 17, soprano: 21 }
}

test "a singer who is pressed onto a neighbor's note pushes them out of the way" {
  close = Harmony { root: 0, bass: 7, tenor: 9, alto: 11, soprano: 14 }
  bent = close.bent(:bass, 9, :natural, 14)
  expect bent.bass == 9 and bent.tenor > 9 and bent.alto > bent.tenor
}

test "every note in a singer's range has an answer, in every key" {
  for key in Key.all {
    for voice in Voice.all {
      for pitch in voice.low..=voice.high {
        expect c_major.bent(voice, pitch, key, 21).pitch(voice) == pitch
      }
    }
  }
}
