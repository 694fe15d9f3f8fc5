// Writes three parts under a player's tune.
import ./draft { Scale }
import ./harmony { Harmony, fits, penalty }
import ./limits { most_beats }
import ./notation { TunePitch }
import ./pitch { Key, Pitch, Voice }

// A chord, and how much there is to dislike in it or in the best way on from it.
data Choice { chord: Harmony, cost: Cost }

// No note adds more than 1,000, and a tune has no more notes than beats.
type Cost = Int where 0 <= it <= 1000 * most_beats

// Gives a chord for each note. The tests show that there always is one.
pub fn harmonize(tune: [TunePitch], scale: Scale) -> List<Harmony>? {
  require tune.size <= most_beats
  claim if result is some(chords) {
    chords.size == tune.size and every index in 0..tune.size {
      chords[index].soprano == tune[index] and is_full(chords[index], scale.key)
    }
  }

  claim if result is some(chords) {
    every index in 1..chords.size {
      not are_parallel(chords[index - 1], chords[index], scale.key)
    }
  }

  claim if result is some(chords) and chords.last() is some(last) { ends_well(last, scale) }

  allowed = allowed_chords(scale)

  // Working back from the end shows where each chord leads, so that no early choice is a trap.
  var stages = List<List<Choice>>()
  for note in tune.reversed() {
    invariant every index, stage in stages {
      every it in stage {
        it.cost <= 1000 * (index + 1)
          and it.chord.soprano == tune[tune.size - 1 - index]
          and is_full(it.chord, scale.key)
          and (index > 0 or ends_well(it.chord, scale))
      }
    }

    stages.push(match stages.last() {
      none => endings(allowed, note, scale)
      some(later) => leading_to(later, allowed.filter(it => it.chord.soprano == note))
    })
  }

  var chords = List<Harmony>()
  for stage in stages.reversed() {
    invariant every index in 1..chords.size {
      not are_parallel(chords[index - 1], chords[index], scale.key)
    }

    invariant every index, chord in chords {
      chord.soprano == tune[index] and is_full(chord, scale.key)
    }

    invariant if chords.size == tune.size and chords.last() is some(last) { ends_well(last, scale) }

    choice = match chords.last() {
      none => stage.min_by(it => it.cost)
      some(previous) => best_after(previous, stage)
    }

    chord = (try choice).chord
    prove if chords.last() is some(previous) { not are_parallel(previous, chord, scale.key) } by {
      if chords.last() is some(previous) { steps_show_parallels(previous, chord, scale.key) }
    }

    chords.push(chord)
  }

  chords
}

// The chord is major or minor, and has its root and its third.
spec fn is_full(chord: Harmony, key: Key) -> Bool {
  chord.is_major_or_minor(key)
    and has_letter(chord, chord.root)
    and has_letter(chord, (chord.root + 2) % 7)
}

spec fn has_letter(chord: Harmony, letter: Int) -> Bool {
  any voice: Voice { chord.pitch(voice) % 7 == letter }
}

// This goes by the semitones that are sung, where the code counts steps.
spec fn are_parallel(from: Harmony, to: Harmony, key: Key) -> Bool {
  any lower: Voice {
    any upper: Voice {
      before = (key.semitone(from.pitch(upper)) - key.semitone(from.pitch(lower))) % 12
      after = (key.semitone(to.pitch(upper)) - key.semitone(to.pitch(lower))) % 12
      Int(lower) < Int(upper)
        and (before == 0 or before == 7)
        and after == before
        and from.pitch(lower) != to.pitch(lower)
        and from.pitch(upper) != to.pitch(upper)
    }
  }
}

proof fn steps_show_parallels(from: Harmony, to: Harmony, key: Key) {
  claim has_parallels(from, to) or not are_parallel(from, to, key)

  prove every low: Pitch {
    every high: Pitch {
      semitones = (key.semitone(high) - key.semitone(low)) % 12
      if low < high and semitones == 0 {
        (high - low) % 7 == 0
      } else if low < high and semitones == 7 {
        (high - low) % 7 == 4
      }
    }
  }
}

spec fn ends_well(last: Harmony, scale: Scale) -> Bool {
  if fits(scale.home, last.soprano) { last.root == scale.home and last.bass % 7 == scale.home }
}

fn allowed_chords(scale: Scale) -> List<Choice> {
  claim every it in result { it.cost <= 500 and is_full(it.chord, scale.key) }

  var choices = List<Choice>()
  for root in 0..7 {
    for chord in harmony.voicings(root) {
      if is_allowed(chord, scale.key) {
        choices.push(Choice { chord, cost: chord_cost(chord, scale) })
      }
    }
  }

  choices
}

// The lower singers keep off the tops of their ranges, so that the wren can always flick them up.
fn is_allowed(chord: Harmony, key: Key) -> Bool {
  claim if result { is_full(chord, key) }

  chord.root != key.sour_root
    and count_of(chord, 0) > 0
    and count_of(chord, 2) > 0
    and chord.bass % 7 != (chord.root + 4) % 7
    and chord.bass < Voice.bass.high
    and chord.tenor < Voice.tenor.high
    and chord.alto < Voice.alto.high
    and chord.alto - chord.tenor <= 7
    and chord.soprano - chord.alto <= 9
}

// How many singers have the note that's `steps` above the root, in any octave.
fn count_of(chord: Harmony, steps: u8) -> Int {
  Voice.all.count(voice => chord.pitch(voice) % 7 == (chord.root + steps) % 7)
}

fn endings(allowed: [Choice], note: TunePitch, scale: Scale) -> List<Choice> {
  allowed.filter(it => {
    is_home = it.chord.root == scale.home and it.chord.bass % 7 == scale.home
    it.chord.soprano == note and (is_home or not fits(scale.home, note))
  })
}

// The choices that can go on to one of `later`, each with the cost of its best way on.
fn leading_to(later: [Choice], choices: [Choice]) -> List<Choice> {
  require every it in later { it.cost <= 1000 * (most_beats - 1) }
  require every it in choices { it.cost <= 500 }
  claim every it in result {
    (any choice in choices { choice.chord == it.chord })
      and any next in later { it.cost <= next.cost + 1000 }
  }

  choices.filter_map(it => {
    next = try best_after(it.chord, later)
    Choice { chord: it.chord, cost: it.cost + move_cost(it.chord, next.chord) + next.cost }
  })
}

fn best_after(previous: Harmony, choices: [Choice]) -> Choice? {
  claim if result is some(best) {
    choices.has(best) and not has_parallels(previous, best.chord)
  }

  var best: Choice? = none, lowest = 0
  for choice in choices {
    cost = move_cost(previous, choice.chord) + choice.cost
    if (best is none or cost < lowest) and not has_parallels(previous, choice.chord) {
      best = choice
      lowest = cost
    }
  }

  best
}

// Whether two singers both move, from a fifth to a fifth or from an octave to an octave.
fn has_parallels(from: Harmony, to: Harmony) -> Bool {
  Voice.all.any(lower => Voice.all.any(upper => {
    interval = from.pitch(upper) - from.pitch(lower)
    interval > 0
      and interval % 7 is 0 | 4
      and (to.pitch(upper) - to.pitch(lower)) % 7 == interval % 7
      and to.pitch(lower) != from.pitch(lower)
      and to.pitch(upper) != from.pitch(upper)
  }))
}

// The rest is a matter of taste. A hymn keeps mostly to the chords on its first, fourth and fifth.
table rarity(steps_above_home: Int) -> u8 {
  0      => 0
  3 or 4 => 2
  2      => 8
  else   => 5
}

fn chord_cost(chord: Harmony, scale: Scale) -> Int {
  claim 0 <= result <= 500

  rarity((chord.root + 7 - scale.home) % 7)
    + 2 * chord.roughness()
    + penalty(count_of(chord, 2) > 1, 4)
    + chord.unevenness() / 2
}

// Of the ways that a root can move, up a fourth is the strongest, and down a step the weakest.
table weakness(steps_up: Int) -> u8 {
  3      => 0
  2 or 6 => 5
  else   => 2
}

// A bass is used to leaps, so its steps count for half.
fn move_cost(from: Harmony, to: Harmony) -> Int {
  (from.bass - to.bass).abs() / 2
    + (from.tenor - to.tenor).abs()
    + (from.alto - to.alto).abs()
    + weakness((to.root + 7 - from.root) % 7)
}
