// What the four singers sing at one moment, and how three of them move to fit the fourth.
import ./pitch { Key, Letter, Pitch, Voice }

// A chord is the triad on `root`. The singers are always in order from low to high, each within
// their range and on a note of the chord.
pub type Harmony {
  pub readonly root: Letter,
  pub readonly bass: Pitch,
  pub readonly tenor: Pitch,
  pub readonly alto: Pitch,
  pub readonly soprano: Pitch,
}
  claim @bass < @tenor < @alto < @soprano
  claim Voice.bass.can_sing(@bass) and Voice.tenor.can_sing(@tenor)
  claim Voice.alto.can_sing(@alto) and Voice.soprano.can_sing(@soprano)
  claim fits(@root, @bass) and fits(@root, @tenor) and fits(@root, @alto) and fits(@root, @soprano)

pub fn Harmony.pitch(self, voice: Voice) -> Pitch {
  match voice {
    :bass => @bass
    :tenor => @tenor
    :alto => @alto
    :soprano => @soprano
  }
}

pub proof fn singers_keep_their_order(harmony: Harmony, lower: Voice, upper: Voice) {
  claim (Int(lower) < Int(upper)) == (harmony.pitch(lower) < harmony.pitch(upper))
}

// Which step of the chord's scale a pitch is on, where the root is 0.
fn degree(root: Letter, pitch: Pitch) -> Int { (pitch + 7 - root) % 7 }

pub fn fits(root: Letter, pitch: Pitch) -> Bool {
  claim result == (pitch % 7 == root or pitch % 7 == (root + 2) % 7 or pitch % 7 == (root + 4) % 7)

  degree(root, pitch) is 0 | 2 | 4
}

// Whether the semitones that are sung in `key` all belong to a major or a minor triad on the root.
pub spec fn Harmony.is_major_or_minor(self, key: Key) -> Bool {
  @is_within(key, third: 4) or @is_within(key, third: 3)
}

spec fn Harmony.is_within(self, key: Key, third: Int) -> Bool {
  every voice: Voice {
    interval = (key.semitone(@pitch(voice)) - key.semitone(@root + 7)).floor_mod(12)
    interval == 0 or interval == third or interval == 7
  }
}

// How many steps the singers move in all, from one harmony to another.
pub fn distance(from: Harmony, to: Harmony) -> Int {
  (from.bass - to.bass).abs()
    + (from.tenor - to.tenor).abs()
    + (from.alto - to.alto).abs()
    + (from.soprano - to.soprano).abs()
}

// Whether no other way of singing `to`'s chord, with `voice` on the same note, is nearer to `from`.
pub spec fn is_nearest(from: Harmony, to: Harmony, voice: Voice) -> Bool {
  every other: Harmony {
    if other.root == to.root and other.pitch(voice) == to.pitch(voice) {
      steps_moved(from, to) <= steps_moved(from, other)
    }
  }
}

// The claims measure with this and not with `distance`, so that a slip in one can't hide in both.
spec fn steps_moved(from: Harmony, to: Harmony) -> Int {
  apart(from.bass, to.bass)
    + apart(from.tenor, to.tenor)
    + apart(from.alto, to.alto)
    + apart(from.soprano, to.soprano)
}

spec fn apart(one: Int, other: Int) -> Int { max(one, other) - min(one, other) }

// Every way to sing the chord on `root`.
pub fn voicings(root: Letter) -> List<Harmony> {
  claim every harmony: Harmony { result.has(harmony) == (harmony.root == root) }

  var found = List<Harmony>()
  for bass in Voice.bass.low..=Voice.bass.high {
    if not fits(root, bass) { continue }
    for tenor in max(bass + 1, Voice.tenor.low)..=Voice.tenor.high {
      invariant every it: Harmony {
        found.has(it) == (it.root == root and (it.bass, it.tenor) < (bass, tenor))
      }

      if fits(root, tenor) { found.append(voicings_over(root, bass, tenor)) }
    }
  }

  found
}

fn voicings_over(root: Letter, bass: Pitch, tenor: Pitch) -> List<Harmony> {
  require bass < tenor and Voice.bass.can_sing(bass) and Voice.tenor.can_sing(tenor)
  require fits(root, bass) and fits(root, tenor)
  claim every it: Harmony {
    result.has(it) == (it.root == root and it.bass == bass and it.tenor == tenor)
  }

  var found = List<Harmony>()
  for alto in max(tenor + 1, Voice.alto.low)..=Voice.alto.high {
    invariant every it: Harmony {
      found.has(it)
        == (it.root == root and it.bass == bass and it.tenor == tenor and it.alto < alto)
    }

    if not fits(root, alto) { continue }
    for soprano in max(alto + 1, Voice.soprano.low)..=Voice.soprano.high {
      invariant every it: Harmony {
        found.has(it)
          == (it.root == root
            and it.bass == bass
            and it.tenor == tenor
            and (it.alto, it.soprano) < (alto, soprano))
      }

      if fits(root, soprano) { found.push(Harmony { root, bass, tenor, alto, soprano }) }
    }
  }

  found
}

// How thin or muddy a harmony sounds, where 0 is a full chord over its root. This is a matter of
// taste, so it only ever decides between choices that the rules allow.
pub fn Harmony.roughness(self) -> Int {
  degrees = Voice.all.map(voice => degree(@root, @pitch(voice)))
  penalty(not degrees.has(0), 8)
    + penalty(not degrees.has(2), 8)
    + penalty(not degrees.has(4), 3)
    + penalty(degrees[0] == 2, 2)
    + penalty(degrees[0] == 4, 4)
    + penalty(@bass < 7 and @tenor - @bass < 4, 3)
}

// A chord is easiest to hear and to walk on when its voices are well spaced over a bass near C3.
pub fn Harmony.unevenness(self) -> Int {
  (@soprano - @alto - 3).abs()
    + (@alto - @tenor - 4).abs()
    + (@tenor - @bass - 4).abs()
    + (@bass - 7).abs()
}

pub fn penalty(applies: Bool, cost: u8) -> Int {
  if applies { cost } else { 0 }
}

// Moves `voice` to `pitch`. The choir picks a chord that has that note, and the other singers take
// the nearest notes that fit it. Where there's a choice, the soprano stays close to `tune`.
pub fn Harmony.bent(self, voice: Voice, pitch: Pitch, key: Key, tune: Pitch) -> Harmony {
  require voice.can_sing(pitch)
  claim result.pitch(voice) == pitch and result.root != key.sour_root
  claim result.is_major_or_minor(key)
  claim is_nearest(self, result, voice)
  claim never panics

  var answers = List<Harmony>()
  for root in 0..7 {
    if root != key.sour_root and fits(root, pitch) {
      answers.push(@nearest(root, voice, pitch, tune))
    }
  }

  // A chord that moves nobody else is a dull answer.
  answers.min_by(answer => answer.dislike(tune) + penalty(distance(self, answer) <= 1, 4))
    else panic("every note is in two chords that aren't sour")
}

fn Harmony.nearest(self, root: Letter, voice: Voice, pitch: Pitch, tune: Pitch) -> Harmony {
  require voice.can_sing(pitch) and fits(root, pitch)
  claim result.root == root and result.pitch(voice) == pitch
  claim is_nearest(self, result, voice)
  claim never panics

  choices = voicings(root)
  prove choices.has(spread_around(root, voice, pitch))
  choices
      .filter(other => other.pitch(voice) == pitch)
      .min_by(other => (distance(self, other), other.dislike(tune)))
    else panic("the ranges leave room for every chord")
}

// Whatever note of a chord one singer holds, there's a way to sing the chord around it: those below
// go to the bottom of their ranges, and those above to the top.
spec fn spread_around(root: Letter, voice: Voice, pitch: Pitch) -> Harmony {
  require voice.can_sing(pitch) and fits(root, pitch)
  claim result.root == root and result.pitch(voice) == pitch

  Harmony {
    root,
    bass: out_of_the_way(root, :bass, voice, pitch),
    tenor: out_of_the_way(root, :tenor, voice, pitch),
    alto: out_of_the_way(root, :alto, voice, pitch),
    soprano: out_of_the_way(root, :soprano, voice, pitch),
  }
}

// One of any three steps in a row is in the chord.
spec fn out_of_the_way(root: Letter, singer: Voice, holder: Voice, pitch: Pitch) -> Pitch {
  if singer == holder { return pitch }
  first = if Int(singer) < Int(holder) { singer.low } else { singer.high - 2 }
  if fits(root, first) { first } else if fits(root, first + 1) { first + 1 } else { first + 2 }
}

fn Harmony.dislike(self, tune: Pitch) -> Int { @roughness() + 5 * (@soprano - tune).abs() }
