// Writes three parts under a player's tune.
import ./carol { unevenness }
import ./draft { Scale }
import ./harmony { Harmony, fits, penalty }
import ./notation { TunePitch }
import ./pitch { Voice }

// A chord, and how much there is to dislike in it or in the best way on from it.
data Choice { chord: Harmony, cost: Int }

// Gives a chord for each note. The tests show that there always is one.
pub fn harmonize(tune: [TunePitch], scale: Scale) -> List<Harmony>? {
  allowed = allowed_chords(scale)

  // Working back from the end shows where each chord leads, so that no early choice is a trap.
  var stages = List<List<Choice>>()
  for note in tune.reversed() {
    stages.push(match stages.last() {
      none => endings(allowed, note, scale)
      some(later) => leading_to(later, allowed.filter(it => it.chord.soprano == note))
    })
  }

  var chords = List<Harmony>()
  for stage in stages.reversed() {
    choice = match chords.last() {
      none => stage.min_by(it => it.cost)
      some(previous) => best_after(previous, stage)
    }

    chords.push((try choice).chord)
  }

  chords
}

fn allowed_chords(scale: Scale) -> List<Choice> {
  var choices = List<Choice>()
  for root in 0..7 {
    if root == scale.key.sour_root { continue }
    for chord in harmony.voicings(root) {
      if is_allowed(chord) {
        choices.push(Choice { chord, cost: chord_cost(chord, scale) })
      }
    }
  }

  choices
}

// The lower singers keep off the tops of their ranges, so that the wren can always flick them up.
fn is_allowed(chord: Harmony) -> Bool {
  count_of(chord, 0) > 0
    and count_of(chord, 2) > 0
    and chord.bass % 7 != (chord.root + 4) % 7
    and chord.bass < Voice.bass.high
    and chord.tenor < Voice.tenor.high
    and chord.alto < Voice.alto.high
    and chord.alto - chord.tenor <= 7
    and chord.soprano - chord.alto <= 9
}

// How many singers have the note that's `steps` above the root, in any octave.
fn count_of(chord: Harmony, steps: u8) -> Int {
  Voice.all.count(voice => chord.pitch(voice) % 7 == (chord.root + steps) % 7)
}

fn endings(allowed: [Choice], note: TunePitch, scale: Scale) -> List<Choice> {
  allowed.filter(it => {
    is_home = it.chord.root == scale.home and it.chord.bass % 7 == scale.home
    it.chord.soprano == note and (is_home or not fits(scale.home, note))
  })
}

// The choices that can go on to one of `later`, each with the cost of its best way on.
fn leading_to(later: [Choice], choices: [Choice]) -> List<Choice> {
  choices.filter_map(it => {
    next = try best_after(it.chord, later)
    Choice { chord: it.chord, cost: it.cost + move_cost(it.chord, next.chord) + next.cost }
  })
}

fn best_after(previous: Harmony, choices: [Choice]) -> Choice? {
  var best: Choice? = none, lowest = 0
  for choice in choices {
    cost = move_cost(previous, choice.chord) + choice.cost
    if (best is none or cost < lowest) and not has_parallels(previous, choice.chord) {
      best = choice
      lowest = cost
    }
  }

  best
}

// Whether two singers both move, from a fifth to a fifth or from an octave to an octave.
fn has_parallels(from: Harmony, to: Harmony) -> Bool {
  Voice.all.any(lower => Voice.all.any(upper => {
    interval = from.pitch(upper) - from.pitch(lower)
    interval > 0
      and interval % 7 is 0 | 4
      and (to.pitch(upper) - to.pitch(lower)) % 7 == interval % 7
      and to.pitch(lower) != from.pitch(lower)
      and to.pitch(upper) != from.pitch(upper)
  }))
}

// The rest is a matter of taste. A hymn keeps mostly to the chords on its first, fourth and fifth.
table rarity(steps_above_home: Int) -> u8 {
  0      => 0
  3 or 4 => 2
  2      => 8
  else   => 5
}

fn chord_cost(chord: Harmony, scale: Scale) -> Int {
  rarity((chord.root + 7 - scale.home) % 7)
    + 2 * chord.roughness()
    + penalty(count_of(chord, 2) > 1, 4)
    + unevenness(chord) / 2
}

// Of the ways that a root can move, up a fourth is the strongest, and down a step the weakest.
table weakness(steps_up: Int) -> u8 {
  3      => 0
  2 or 6 => 5
  else   => 2
}

// A bass is used to leaps, so its steps count for half.
fn move_cost(from: Harmony, to: Harmony) -> Int {
  (from.bass - to.bass).abs() / 2
    + (from.tenor - to.tenor).abs()
    + (from.alto - to.alto).abs()
    + weakness((to.root + 7 - from.root) % 7)
}
