// These checks go by the semitones that are sung, where the arranger counts steps.
import ./pitch { Key }

fn semitones(chord: Harmony, key: Key) -> List<Int> {
  Voice.all.map(voice => key.semitone(chord.pitch(voice)))
}

// The root of the major or minor chord that these notes make, if they have its root and third.
fn root_of(notes: [Int]) -> Int? {
  notes.map(note => note % 12).first_where(root => [3, 4].any(third => {
    intervals = notes.map(note => (note - root) % 12)
    intervals.has(third) and intervals.all(it => [0, third, 7].has(it))
  }))
}

fn are_parallel(from: [Int], to: [Int]) -> Bool {
  for high in 0..4 {
    for low in 0..high {
      (before, after) = ((from[high] - from[low]) % 12, (to[high] - to[low]) % 12)
      if before == after and before is 0 | 7 and from[low] != to[low] and from[high] != to[high] {
        return true
      }
    }
  }

  false
}

table home_chord(scale: Scale) -> (Int, Int, Int) {
  :c_major => (0, 4, 7)
  :f_major => (5, 9, 0)
  :g_major => (7, 11, 2)
  :a_minor => (9, 0, 4)
  :d_minor => (2, 5, 9)
  :e_minor => (4, 7, 11)
}

// Checks every rule of arranging, and says whether the tune ended in the home chord.
fn ends_at_home(tune: [TunePitch], scale: Scale) -> Bool {
  chords = harmonize(tune, scale) else panic("the tune wasn't arranged")
  expect chords.map(it => Int(it.soprano)) == tune.map(it => Int(it))
  sung = chords.map(chord => semitones(chord, scale.key))
  for index, notes in sung {
    expect root_of(notes) is not none
    expect index == 0 or not are_parallel(sung[index - 1], notes)
  }

  last = sung.last() else return false
  (root, third, fifth) = home_chord(scale)
  if not [root, third, fifth].has(last[3] % 12) { return false }
  expect root_of(last) == root and last[0] % 12 == root
  true
}

type Tune = List<TunePitch> where it.size <= 256

test "any tune is arranged by the rules" (tune: Tune, scale: Scale) {
  _ = ends_at_home(tune, scale)
}

test "the widest leaps are arranged in every key, and end at home where A is in that chord" {
  tune = List.filled_by(256, index => TunePitch(if index % 2 == 0 { 14 } else { 26 }))
  expect Scale.all.filter(scale => ends_at_home(tune, scale)) == [:f_major, :a_minor, :d_minor]
}

// Working back from the end of a tune only ever comes to so many sets of chords, however long the
// tune is. This finds them all.
test "no tune of any length runs out of chords" {
  set_time_limit(120s)
  scale = each(Scale.all)
  allowed = allowed_chords(scale)
  var waiting = List<List<Choice>>(), seen = Set<List<Harmony>>()
  for note in 14..=26 {
    expect ends_at_home([note], scale) == fits(scale.home, note)
    waiting.push(endings(allowed, note, scale))
  }

  while waiting.pop() is some(stage) {
    expect not stage.is_empty()
    chords = stage.map(it => it.chord)
    if seen.has(chords) { continue }
    seen.add(chords)
    for note in 14..=26 {
      waiting.push(leading_to(stage, allowed.filter(it => it.chord.soprano == note)))
    }
  }
}
