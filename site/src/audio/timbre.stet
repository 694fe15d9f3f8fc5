// What makes a tone sound like a voice singing a vowel.
import ../rules/carol { Vowel }
import ../rules/cue { Cue }
import ../rules/pitch { Voice }

const brightest_hertz = 4500.0

// The first three resonances of a tenor's mouth, in hertz.
table formants(vowel: Vowel) -> (F64, F64, F64) {
  :a => (680.0, 1100.0, 2650.0)
  :e => (460.0, 1700.0, 2550.0)
  :i => (300.0, 2000.0, 2800.0)
  :o => (420.0, 780.0, 2600.0)
  :u => (330.0, 650.0, 2500.0)
}

// A smaller throat resonates higher.
table throat(voice: Voice) -> F64 {
  :bass    => 0.92
  :tenor   => 1.0
  :alto    => 1.1
  :soprano => 1.18
}

// The strength of each harmonic, starting with the note itself. Every note has the same power.
pub fn harmonics(cue: Cue) -> List<F64> {
  count = (brightest_hertz / cue.hertz).to_int_clamped(1, 64)
  var strengths = List.filled_by(count, index => {
    number = F64(index + 1)
    resonance(cue.vowel, cue.hertz * number / throat(cue.voice)) / number.pow(0.7)
  })

  // The pitch is clearest if no overtone is louder than the note.
  strengths[0] = 1.2 * (strengths.max() else 1.0)
  power = strengths.sum(it => it * it).sqrt()
  strengths.map(it => it / power)
}

fn resonance(vowel: Vowel, hertz: F64) -> F64 {
  (first, second, third) = formants(vowel)
  peak(hertz, first, 130.0)
    + 0.55 * peak(hertz, second, 150.0)
    + 0.22 * peak(hertz, third, 220.0)
    + 0.4 * peak(hertz, 0.0, 300.0)
}

fn peak(hertz: F64, center: F64, width: F64) -> F64 {
  1.0 / (1.0 + ((hertz - center) / width).powi(2))
}
