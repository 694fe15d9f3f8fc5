// The carol as the journey has bent it. The ribbons and the sound are both read from here.
import ./carol { Beat, Carol, Lantern }
import ./harmony { Harmony }
import ./pitch { Key, Pitch, Voice }

pub table Direction | steps: Int {
  down              | -1
  up                | 1
}

pub data Bend { beat: Int, voice: Voice, direction: Direction }

// One singer holds `pitch` from the beat `start` up to the beat `end`.
pub data Note { voice: Voice, pitch: Pitch, start: Int, end: Int }

// The first `sung` beats have been given to the choir, and nothing changes them after that.
pub type Score {
  pub readonly key: Key,
  pub readonly beats: List<Beat>,
  pub readonly sung: Int,
  // No bend reaches this beat, or any after it. It's the carol's ending, except in an earlier link.
  pub readonly bend_limit: Int,
}
  claim 0 <= @sung <= @beats.size and 0 <= @bend_limit <= @beats.size

pub fn Score.new(carol: Carol) -> Score {
  Score { key: carol.key, beats: carol.beats, sung: 0, bend_limit: carol.ending() }
}

// A score in which a bend can reach the very last beat. It's only for replaying an earlier link.
pub fn Score.with_loose_ending(carol: Carol) -> Score {
  Score { ..Score(carol), bend_limit: carol.beats.size }
}

// All four singers have their written notes from the first beat of the carol's last note.
pub spec fn Score.keeps_ending_of(self, carol: Carol) -> Bool {
  @beats.size == carol.beats.size
    and @bend_limit == carol.ending()
    and every beat in @bend_limit..@beats.size { @beats[beat] == carol.beats[beat] }
}

pub fn Score.pitch(self, voice: Voice, beat: Int) -> Pitch { @beats[beat].harmony.pitch(voice) }

// Whether some singer's ribbon is at a lantern's height as it passes.
pub fn Score.reaches(self, lantern: Lantern) -> Bool {
  Voice.all.any(voice => @pitch(voice, lantern.beat) == lantern.pitch)
}

// Counts every beat before `end` as sung.
pub fn Score.sing_until(edit self, end: Int) {
  claim identical(@beats, old @beats)
  claim @sung == max(old @sung, min(end, @beats.size))

  @sung = max(@sung, min(end, @beats.size))
}

// Moves `voice` by one step, from the first beat that isn't sung to the end of that line, or to the
// limit. It gives none, and changes nothing, if that first beat has reached the limit or the singer
// can't reach its note.
pub fn Score.bend(edit self, voice: Voice, direction: Direction) -> Bend? {
  claim result
    == if old @can_bend(voice, direction) {
      some(Bend { beat: @sung, voice, direction })
    } else {
      none
    }

  claim @key == old @key and @sung == old @sung and @beats.size == old @beats.size
  claim @bend_limit == old @bend_limit
  claim @is_bent_from(old self, voice, direction)

  // The harm to avoid is a note that's drawn one way after it has been heard another.
  claim every beat in 0..@sung { @beats[beat] == old @beats[beat] }
  claim never panics
  claim terminates

  if @sung >= @bend_limit or not voice.can_sing(@pitch(voice, @sung) + direction.steps) {
    return none
  }

  for beat in @sung..min(@line_end(@sung), @bend_limit) {
    @beats[beat] = bent(@beats[beat], voice, direction, @key)
  }

  Bend { beat: @sung, voice, direction }
}

pub spec fn Score.can_bend(self, voice: Voice, direction: Direction) -> Bool {
  @sung < @bend_limit and voice.can_sing(@pitch(voice, @sung) + direction.steps)
}

// The rest of the line that `earlier` had got to is bent, if it could be, up to the limit.
// Nothing else is.
pub spec fn Score.is_bent_from(self, earlier: Score, voice: Voice, direction: Direction) -> Bool {
  @beats.size == earlier.beats.size and every beat in 0..@beats.size {
    if earlier.can_bend(voice, direction)
        and earlier.sung <= beat < earlier.line_end(earlier.sung)
        and beat < earlier.bend_limit {
      is_bent(earlier.beats[beat], @beats[beat], voice, direction, earlier.key)
    } else {
      @beats[beat] == earlier.beats[beat]
    }
  }
}

// The singer has moved exactly one step and the others as little as they can, to a major or minor
// chord, unless that step is out of the singer's range. The words and the rhythm are as they were.
spec fn is_bent(before: Beat, after: Beat, voice: Voice, direction: Direction, key: Key) -> Bool {
  wanted = before.harmony.pitch(voice) + direction.steps
  if not (voice.low <= wanted <= voice.high) { return after == before }
  after.harmony.pitch(voice) == wanted
    and harmony.is_nearest(before.harmony, after.harmony, voice)
    and after.harmony.is_major_or_minor(key)
    and after.onset == before.onset
    and after.vowel == before.vowel
    and after.tune == before.tune
}

fn bent(beat: Beat, voice: Voice, direction: Direction, key: Key) -> Beat {
  claim is_bent(beat, result, voice, direction, key)

  wanted = beat.harmony.pitch(voice) + direction.steps
  if not voice.can_sing(wanted) { return beat }
  Beat { ..beat, harmony: beat.harmony.bent(voice, wanted, key, beat.tune) }
}

// Where the next line begins. The singers breathe there, and go back to the carol as it's written.
fn Score.line_end(self, beat: Int) -> Int {
  require 0 <= beat < @beats.size
  claim beat < result <= @beats.size
  claim every later in beat + 1..result { @beats[later].onset != :line }
  claim result == @beats.size or @beats[result].onset == :line

  for later in beat + 1..@beats.size {
    if @beats[later].onset == :line { return later }
  }

  @beats.size
}

// The soprano has a new note for each syllable. The others hold a repeated pitch through its bar.
pub fn Score.starts_note(self, voice: Voice, beat: Int) -> Bool {
  if beat == 0 or @pitch(voice, beat) != @pitch(voice, beat - 1) { return true }
  match @beats[beat].onset {
    :nothing => false
    :syllable => voice == :soprano
    :bar | :line => true
  }
}

// The note that `voice` is singing on a beat.
pub fn Score.note_at(self, voice: Voice, beat: Int) -> Note {
  require 0 <= beat < @beats.size
  claim result.voice == voice and result.start <= beat < result.end
  claim @is_whole(result)

  var start = beat, end = beat + 1
  while not @starts_note(voice, start) {
    invariant 0 <= start <= beat
    invariant every held in start + 1..=beat { not @starts_note(voice, held) }
    invariant every held in start..=beat { @pitch(voice, held) == @pitch(voice, beat) }

    start -= 1
  }

  while end < @beats.size and not @starts_note(voice, end) {
    invariant beat < end <= @beats.size

    end += 1
  }

  Note { voice, pitch: @pitch(voice, beat), start, end }
}

// Whether a note has the pitch that's sung all through it, and lasts from one attack to the next.
pub spec fn Score.is_whole(self, note: Note) -> Bool {
  0 <= note.start < note.end <= @beats.size
    and @starts_note(note.voice, note.start)
    and (note.end == @beats.size or @starts_note(note.voice, note.end))
    and every beat in note.start + 1..note.end { not @starts_note(note.voice, beat) }
    and every beat in note.start..note.end { @pitch(note.voice, beat) == note.pitch }
}

// The notes of `voice` that sound at any time from the beat `from` up to the beat `to`, in order.
pub fn Score.notes(self, voice: Voice, from: Int, to: Int) -> List<Note> {
  claim every note in result { note.voice == voice and @is_whole(note) }
  claim every beat in max(from, 0)..min(to, @beats.size) {
    any note in result { note.start <= beat < note.end }
  }

  claim every index in 1..result.size { result[index].start == result[index - 1].end }

  var notes = List<Note>(), beat = max(from, 0)
  while beat < min(to, @beats.size) {
    invariant if notes.last() is some(last) {
      last.end == beat and @is_whole(last) and last.voice == voice
    }

    note = @note_at(voice, beat)
    notes.push(note)
    beat = note.end
  }

  notes
}
