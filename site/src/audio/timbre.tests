import ../rules/pitch { Key, Pitch }

test "in every note the loudest harmonic is the pitch, and the power is the same" (
  voice: Voice,
  pitch: Pitch,
  vowel: Vowel,
) {
  strengths = harmonics(Cue { voice, pitch, hertz: Key.natural.hertz(pitch), vowel })
  expect strengths[1..].all(overtone => overtone < strengths[0])
  expect strengths.sum(it => it * it).is_near(1.0, 0.000001)
}
