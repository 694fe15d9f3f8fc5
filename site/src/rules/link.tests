import ./carol { Carol }
import ./harmony { Harmony }
import ./samples { Sketch, composed, leaps, piece_of, wenceslas }
import ./walk { Move, Walk }

fn reads_back(take walk: Walk) -> Bool {
  walk.run_until(300_000)
  made = Keepsake.of(walk)
  read_walk(write(made)) == Keepsake { ..made, route: none }
}

test "a link gives back the carol that any walk made" (song: Song, moves: List<(Move, u8)>) {
  var walk = Walk(:song(song))
  for (move, pause) in moves {
    walk.run_until(walk.now_ms + Int(pause) * 10)
    walk.make(move)
  }

  expect reads_back(walk)
}

test "the busiest walk still fits in a link" {
  var walk = Walk(:song(each(Song.silent_night, Song.midwinter, Song.three_kings)))
  while not walk.is_over() {
    walk.make(if walk.voice == :soprano { :drop } else { :spring })
    walk.run_until(walk.now_ms + 20)
  }

  expect reads_back(walk)
}

test "a bend is written as its beat, voice and direction" {
  expect write_bends([Bend { beat: 26, voice: :alto, direction: :up }]) == "1a5"
}

// Reads a link to one of the three carols, which has to open in every form or in none.
fn song_opens(name: Str, code: Str) -> Bool {
  is_open = read_walk("{name}-{code}-end") is not none
  expect (read_first_form(name, code) is not none) == is_open
  expect (read_walk("early_{name}-{code}-end") is not none) == is_open
  is_open
}

test "a link is refused if it's cut short, out of order, past the end or not a carol's" {
  expect song_opens("silent_night", "0421a5")
  expect not song_opens("silent_night", each("0421a", "1a5042", "ff2", "048", "0x2", "-12", "é2"))
  expect not song_opens("jingle_bells", "")
}

test "no text makes reading a link panic" (code: Text) {
  _ = read_first_form("midwinter", code)
  _ = read_walk(code)
}

test "a link gives back any written carol, with its title, its words and its bends" (
  sketch: Sketch,
  title: Text,
  moves: List<(Move, u8)>,
) {
  set_time_limit(120s)
  var typed = sketch.draft()
  typed.title = "é{title.first_bytes(39)}"
  typed.lines[0].words = "~ ".repeat(sketch.notes()[0].size)
  var walk = Walk(piece_of(typed))
  for (move, pause) in moves {
    walk.run_until(walk.now_ms + Int(pause) * 10)
    walk.make(move)
  }

  expect reads_back(walk)
}

test "the longest written carol fits in a link, with as many bends as a wren can make" {
  set_time_limit(120s)
  var walk = Walk(piece_of(leaps(each(Scale.all), beat_ms: 1000)))
  while not walk.is_over() {
    // It springs off any ribbon that can rise, drops if a lower one can, and otherwise lingers.
    beat = min(walk.score.sung, 255)
    can_rise = Voice.all.map(voice => walk.score.pitch(voice, beat) < voice.high)
    if walk.flight is none and can_rise[..Int(walk.voice) + 1].has(true) {
      walk.make(if can_rise[Int(walk.voice)] { :spring } else { :drop })
    }

    walk.run_until(walk.now_ms + 20)
  }

  expect walk.marks.size > 300 and reads_back(walk)
}

fn write_wenceslas() -> Text {
  bends = [
    Bend { beat: 4, voice: :tenor, direction: :down },
    Bend { beat: 10, voice: :alto, direction: :up },
  ]
  write(replay(piece_of(wenceslas), bends, :current) else panic("the bends weren't made"))
}

// If this fails, links that have been sent no longer open.
test "a written carol's link stays as it is" { expect write_wenceslas() == samples.wenceslas_link }

test "a written carol's link doesn't open with any character lost or changed" {
  set_time_limit(120s)
  whole = write_wenceslas()
  for at in 0..whole.size {
    expect read_walk(whole[..at]) is none
    expect read_walk("{whole[..at]}{whole[at + 1..]}") is none
    expect read_walk("{whole[..at]}{if whole[at] == '3' { 2 } else { 3 }}{whole[at + 1..]}") is none
  }

  expect read_walk(whole.replace("-0420a5-", "-042-")) is none
}

test "a link whose carol breaks a limit is refused, even with the right checksum" {
  score = Score(composed(wenceslas).carol)
  for (title, beat_ms, opens) in [("W", "250", true), ("", "250", false), ("W", "249", false)] {
    packed = pack(Draft { ..wenceslas, title, beat_ms })
    expect (read_walk("own_{checksum(packed, score)}_{packed}--end") is not none) == opens
  }
}

test "a link is refused if its sender heard other parts" {
  var score = Score(composed(wenceslas).carol)
  _ = score.bend(:alto, :up)
  packed = pack(wenceslas)
  expect read_walk("own_{checksum(packed, score)}_{packed}--end") is none
}

test "an earlier link's bends in the ending have to be in order, and inside the carol" {
  expect not song_opens("silent_night", each("885842", "8427b3", "902", "842902", "848"))
}

// The checksums are those that the page gave while the ending, beats 30 and 31, could be bent.
test "an earlier link to a written carol opens, whatever was done to its ending" {
  (sum, code) = each(
    ("d8cf23c7", "0420a5"),
    ("be9b4591", "0420a5183"),
    ("f2201a33", "0420a51f3"),
    ("91ae02b5", "0420820c2102142182"),
  )
  sent = "own_{sum}_{pack(wenceslas)}-{code}-end"
  expect read_walk(sent).map(opened => write(opened)) == sent
}

// A slow model of a walk from when a bend lasted to the end of its line, even the last.
data EarlierWalk { chords: List<Harmony>, bends: List<Bend> = [] }

// Each is for a bend so many beats before the end, where the two kinds of link differ. No wren has
// time for more in one of the three carols.
type Wishes = List<(u8, Voice, Direction)> where it.size <= 200

fn walk_earlier(carol: Carol, wishes: Wishes) -> EarlierWalk {
  var walk = EarlierWalk { chords: carol.beats.map(beat => beat.harmony) }
  asked = wishes.map(((back, voice, direction)) => {
    Bend { beat: carol.beats.size - 1 - Int(back) % min(carol.beats.size, 40), voice, direction }
  })

  for bend in asked.sorted_by(it => it.beat) {
    for beat in bend.beat..carol.line_at(bend.beat).end {
      wanted = walk.chords[beat].pitch(bend.voice) + bend.direction.steps
      if bend.voice.can_sing(wanted) {
        walk.chords[beat] =
          walk.chords[beat].bent(bend.voice, wanted, carol.key, carol.beats[beat].tune)
        if beat == bend.beat { walk.bends.push(bend) }
      } else if beat == bend.beat {
        break
      }
    }
  }

  walk
}

// The link sings and counts what its sender heard, and so does the one that Copy link gives.
fn expect_as_sent(opened: Keepsake?, sent: EarlierWalk) {
  first = opened else panic("the link was refused")
  second = read_walk(write(first)) else panic("its copy was refused")
  for keepsake in [first, second] {
    expect keepsake.score.beats.map(beat => beat.harmony) == sent.chords
    expect keepsake.bends == sent.bends
  }
}

test "any earlier link to one of the three carols is as it was sent, if it shows its age" (
  song: Song,
  wishes: Wishes,
) {
  set_time_limit(120s)
  sent = walk_earlier(song.carol(), wishes)
  code = write_bends(sent.bends)
  expect_as_sent(read_first_form(song.name, code), sent)

  opened = read_walk("{song.name}-{code}-end")
  ending = song.carol().ending()
  if sent.bends.any(bend => bend.beat >= ending) { return expect_as_sent(opened, sent) }
  written = song.carol().beats[ending..].map(beat => beat.harmony)
  expect_as_sent(opened, EarlierWalk { ..sent, chords: sent.chords[..ending] + written })
}

test "any earlier link to a written carol is as it was sent" (sketch: Sketch, wishes: Wishes) {
  set_time_limit(120s)
  written = composed(sketch.draft())
  (sent, packed) = (walk_earlier(written.carol, wishes), pack(written.draft))
  notes = sent.chords.flat_map(chord => Voice.all.map(voice => u8(chord.pitch(voice))))
  sum = crc.crc32(crc.crc32(0, packed), notes).hex(8)
  expect_as_sent(read_walk("own_{sum}_{packed}-{write_bends(sent.bends)}-end"), sent)
}
