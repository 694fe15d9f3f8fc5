// A finished carol fits in a link, since its name or its draft, and its bends, make it again.
import codec
import crc
import ./composition
import ./draft { Draft, DraftLine, Scale }
import ./keepsake { Keepsake }
import ./piece { Piece }
import ./pitch { Voice }
import ./score { Bend, Direction, Score }
import ./songbook { Song }

// A wren can't bend more often than it can spring, which is under 200 times in the longest of the
// page's carols, and about 800 in the longest that can be written.
fn most_bends(piece: Piece) -> Int {
  if piece is :song(_) { 300 } else { 900 }
}

// This byte is never part of any text.
const separator: u8 = 0xff

// This is like "silent_night-0420a5-end". A link that has been cut short has lost its ending. In
// place of a name, a written carol has "own_", a checksum, "_" and its draft.
pub fn write(keepsake: Keepsake) -> Text {
  name: Text = match keepsake.piece {
    :song(song) => song.name
    :written(written) => {
      packed = pack(written.draft)
      "own_{checksum(packed, keepsake.score)}_{packed}"
    }
  }

  "{name}-{write_bends(keepsake.bends)}-end"
}

pub fn read_whole(text: Str) -> Keepsake? {
  claim if result is some(keepsake) { keepsake.ends_as_written() }
  claim never panics
  claim terminates

  (name, some(rest)) = text.cut('-') else return none
  (code, some("end")) = rest.cut('-') else return none
  if name.strip_prefix("own_") is some(own) { read_own(own, code) } else { read(name, code) }
}

// The harm to avoid is a friend who's sung some other carol, because part of the link was lost.
pub proof fn no_link_opens_when_cut_short(whole: Str, part: Str) {
  require whole.starts_with(part) and part.size < whole.size
  claim read_whole(whole) is none or read_whole(part) is none
}

// Each bend is three hex digits: two for its beat, and one for its voice and direction.
fn write_bends(bends: [Bend]) -> Text {
  bends.map(bend => "{bend.beat.hex(2)}{Int(bend.voice) * 2 + Int(bend.direction)}").join("")
}

// Reads one of the page's own carols.
pub fn read(name: Str, code: Str) -> Keepsake? {
  claim if result is some(keepsake) { keepsake.ends_as_written() }

  // The harm to avoid is a link that opens without some bend that its sender made.
  claim if result is some(keepsake) { keepsake.bends.size * 3 == code.size }

  // Anyone can write a link.
  claim never panics
  claim terminates

  replay(:song(try Song.from_name(name)), code)
}

fn read_own(name: Str, code: Str) -> Keepsake? {
  (expected, some(packed)) = name.cut('_') else return none
  written = try composition.compose(try unpack(packed))
  keepsake = try replay(:written(Frozen.of(written)), code)
  if checksum(packed, keepsake.score) == expected { keepsake } else { none }
}

// The other three parts aren't in a link, and another version of the page might write them
// differently. So this covers every note that's sung, as well as the draft.
fn checksum(packed: Str, score: Score) -> Text {
  notes = score.beats.flat_map(beat => Voice.all.map(voice => u8(beat.harmony.pitch(voice))))
  crc.crc32(crc.crc32(0, packed), notes).hex(8)
}

// A hyphen parts the pieces of a link, so base64's is written as a dot.
fn pack(draft: Draft) -> Text {
  var bytes = concat([draft.title])
  settings: List<Text> = [draft.scale.name, draft.bar_beats, draft.beat_ms]
  for field in settings + draft.lines.flat_map(line => [line.tune, line.words]) {
    bytes.push(separator)
    bytes.extend(field)
  }

  codec.base64_url(bytes).replace("-", ".")
}

fn unpack(packed: Str) -> Draft? {
  bytes = try codec.from_base64_exact(packed.replace(".", "-"), codec.base64_url_safe)
  var fields = List<Text>()
  for field in bytes.split(separator) { fields.push(try field.utf8()) }
  [title, scale, bar_beats, beat_ms, ..] = fields else return none

  var lines = List<DraftLine>()
  for pair in fields[4..].chunks(2) {
    [tune, words] = pair else return none
    lines.push(DraftLine { tune, words })
  }

  Draft { title, scale: try Scale.from_name(scale), bar_beats, beat_ms, lines }
}

// Gives none unless the bends are in order, and each can be made. Those in the ending are left out,
// since links have been sent from when it could be bent.
fn replay(piece: Piece, code: Str) -> Keepsake? {
  if code.size % 3 != 0 or code.size > most_bends(piece) * 3 { return none }

  var score = Score(piece.carol()), bends = List<Bend>()
  for digits in code.bytes.chunks(3) {
    bend = try read_bend(digits)
    score.sing_until(bend.beat)
    if score.sung == bend.beat and score.ending <= bend.beat < score.beats.size { continue }
    if score.bend(bend.voice, bend.direction) != bend { return none }
    bends.push(bend)
  }

  score.sing_until(score.beats.size)
  Keepsake { piece, score, bends, route: none }
}

fn read_bend(digits: [u8]) -> Bend? {
  number = try (try digits.utf8()).parse_digits(16)
  Bend {
    beat: number / 16,
    voice: try Voice.all.get(number % 16 / 2),
    direction: Direction.all[number % 2],
  }
}
