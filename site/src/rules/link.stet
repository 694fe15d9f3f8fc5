// A finished carol fits in a link, since its name or its draft, and its bends, make it again.
import codec
import crc
import ./composition
import ./draft { Draft, DraftLine, Scale }
import ./keepsake { Keepsake }
import ./piece { Piece }
import ./pitch { Voice }
import ./score { Bend, Direction, Score }
import ./songbook { Song }

// A wren can't bend more often than it can spring, which is under 200 times in the longest of the
// page's carols, and about 800 in the longest that can be written.
fn most_bends(piece: Piece) -> Int {
  if piece is :song(_) { 300 } else { 900 }
}

// An earlier link was sent while an ending could be bent, and is still sung that way.
type Age = earlier | current

// This byte is never part of any text.
const separator: u8 = 0xff

// This is like "silent_night-0420a5-end". A link that has been cut short has lost its ending. In
// place of a name, a written carol has "own_", a checksum, "_" and its draft. The copy of an
// earlier link has "early_" before its name, if nothing else in it would show its age.
pub fn write(keepsake: Keepsake) -> Text {
  name: Text = match keepsake.piece {
    :song(song) if hides_its_age(keepsake) => "early_{song.name}"
    :song(song) => song.name
    :written(written) => {
      packed = pack(written.draft)
      "own_{checksum(packed, keepsake.score)}_{packed}"
    }
  }

  "{name}-{write_bends(keepsake.bends)}-end"
}

fn hides_its_age(keepsake: Keepsake) -> Bool {
  // So a new walk's link is never marked as an earlier one.
  claim if keepsake.ends_as_written() { not result }

  carol = keepsake.piece.carol()
  keepsake.score.beats[carol.ending()..] != carol.beats[carol.ending()..]
    and age_shown_by(keepsake.bends, keepsake.piece) == :current
}

fn age_shown_by(bends: [Bend], piece: Piece) -> Age {
  ending = piece.carol().ending()
  if bends.any(bend => bend.beat >= ending) { :earlier } else { :current }
}

pub fn read_whole(text: Str) -> Keepsake? {
  // Only a mark, a checksum or a bend that starts in the ending makes a link an earlier one.
  claim if result is some(keepsake) and not keepsake.ends_as_written() {
    text.starts_with("early_")
      or text.starts_with("own_")
      or any bend in keepsake.bends { bend.beat >= keepsake.piece.carol().ending() }
  }

  claim never panics
  claim terminates

  (name, some(rest)) = text.cut('-') else return none
  (code, some("end")) = rest.cut('-') else return none
  if name.strip_prefix("own_") is some(own) { return read_own(own, code) }
  if name.strip_prefix("early_") is some(song) { return read_earlier(song, code) }
  piece = Piece.song(try Song.from_name(name))
  bends = try read_bends(code, piece)
  replay(piece, bends, age_shown_by(bends, piece))
}

// The harm to avoid is a friend who's sung some other carol, because part of the link was lost.
pub proof fn no_link_opens_when_cut_short(whole: Str, part: Str) {
  require whole.starts_with(part) and part.size < whole.size
  claim read_whole(whole) is none or read_whole(part) is none
}

// Each bend is three hex digits: two for its beat, and one for its voice and direction.
fn write_bends(bends: [Bend]) -> Text {
  bends.map(bend => "{bend.beat.hex(2)}{Int(bend.voice) * 2 + Int(bend.direction)}").join("")
}

// Reads an earlier link to one of the page's own carols.
pub fn read_earlier(name: Str, code: Str) -> Keepsake? {
  // Anyone can write a link.
  claim never panics
  claim terminates

  piece = Piece.song(try Song.from_name(name))
  replay(piece, try read_bends(code, piece), :earlier)
}

// The checksum tells which ending the sender heard.
fn read_own(name: Str, code: Str) -> Keepsake? {
  (expected, some(packed)) = name.cut('_') else return none
  piece = Piece.written(Frozen.of(try composition.compose(try unpack(packed))))
  bends = try read_bends(code, piece)
  for age in [Age.current, Age.earlier] {
    keepsake = replay(piece, bends, age) else continue
    if checksum(packed, keepsake.score) == expected { return keepsake }
  }

  none
}

// The other three parts aren't in a link, and another version of the page might write them
// differently. So this covers every note that's sung, as well as the draft.
fn checksum(packed: Str, score: Score) -> Text {
  notes = score.beats.flat_map(beat => Voice.all.map(voice => u8(beat.harmony.pitch(voice))))
  crc.crc32(crc.crc32(0, packed), notes).hex(8)
}

// A hyphen parts the pieces of a link, so base64's is written as a dot.
fn pack(draft: Draft) -> Text {
  var bytes = concat([draft.title])
  settings: List<Text> = [draft.scale.name, draft.bar_beats, draft.beat_ms]
  for field in settings + draft.lines.flat_map(line => [line.tune, line.words]) {
    bytes.push(separator)
    bytes.extend(field)
  }

  codec.base64_url(bytes).replace("-", ".")
}

fn unpack(packed: Str) -> Draft? {
  bytes = try codec.from_base64_exact(packed.replace(".", "-"), codec.base64_url_safe)
  var fields = List<Text>()
  for field in bytes.split(separator) { fields.push(try field.utf8()) }
  [title, scale, bar_beats, beat_ms, ..] = fields else return none

  var lines = List<DraftLine>()
  for pair in fields[4..].chunks(2) {
    [tune, words] = pair else return none
    lines.push(DraftLine { tune, words })
  }

  Draft { title, scale: try Scale.from_name(scale), bar_beats, beat_ms, lines }
}

// Gives none unless every bend can be made, in order.
fn replay(piece: Piece, bends: [Bend], age: Age) -> Keepsake? {
  claim if result is some(keepsake) { keepsake.piece == piece and keepsake.bends == bends }
  claim if result is some(keepsake) and age == :current { keepsake.ends_as_written() }

  var score = match age {
    :earlier => Score.with_loose_ending(piece.carol())
    :current => Score(piece.carol())
  }

  for bend in bends {
    score.sing_until(bend.beat)
    if score.bend(bend.voice, bend.direction) != bend { return none }
  }

  score.sing_until(score.beats.size)
  Keepsake { piece, score, bends, route: none }
}

fn read_bends(code: Str, piece: Piece) -> List<Bend>? {
  // The harm to avoid is a link that opens without some bend that its sender made.
  claim if result is some(bends) { bends.size * 3 == code.size }

  if code.size % 3 != 0 or code.size > most_bends(piece) * 3 { return none }

  var bends = List<Bend>()
  for digits in code.bytes.chunks(3) { bends.push(try read_bend(digits)) }
  bends
}

fn read_bend(digits: [u8]) -> Bend? {
  number = try (try digits.utf8()).parse_digits(16)
  Bend {
    beat: number / 16,
    voice: try Voice.all.get(number % 16 / 2),
    direction: Direction.all[number % 2],
  }
}
