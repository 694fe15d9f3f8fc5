// A finished carol fits in a link, since its name or its draft, and its bends, make it again.
//
// An earlier link was sent while an ending could be bent, and is still sung that way. A current one
// has the written ending. There are four forms, and each shows its age in its own way.
//
//   first    ?carol=silent_night&bends=7b3      always earlier, and no longer written
//   plain    ?walk=silent_night-7b3-end         earlier if a bend starts in the ending
//   marked   ?walk=early_silent_night-7b3-end   always earlier
//   own      ?walk=own_CHECKSUM_DRAFT-7b3-end   whichever its checksum fits, for a written carol
//
// A link that's cut short loses its "-end". The first form has none, and opens with any number of
// its bends, so no other form may begin as it does.
import codec
import crc
import ./composition
import ./draft { Draft, DraftLine, Scale }
import ./keepsake { Keepsake }
import ./piece { Piece }
import ./pitch { Voice }
import ./score { Bend, Direction, Score }
import ./songbook { Song }

type Age = earlier | current

type Form = first(Song) | plain(Song) | marked(Song) | own(sum: Text, packed: Text)

// What an address gives for each of these names.
pub data Query { walk: Text?, carol: Text?, bends: Text? }

pub fn Query.is_link(self) -> Bool { @walk is not none or @carol is not none }

pub fn read(query: Query) -> Keepsake? {
  // Anyone can write a link.
  claim never panics
  claim terminates

  if query.carol is some(name) { return read_first_form(name, query.bends else "") }
  read_walk(try query.walk)
}

fn read_first_form(name: Str, code: Str) -> Keepsake? {
  open(:first(try Song.from_name(name)), code)
}

// Reads what follows "?walk=".
fn read_walk(text: Str) -> Keepsake? {
  // Only a mark, a bend that starts in the ending, or a checksum that doesn't fit the written
  // ending makes a link an earlier one.
  claim if result is some(keepsake) and not keepsake.ends_as_written() {
    if text.starts_with("own_") {
      not checksum_fits_written_ending(text, keepsake)
    } else {
      text.starts_with("early_")
        or any bend in keepsake.bends { bend.beat >= keepsake.piece.carol().ending() }
    }
  }

  claim never panics
  claim terminates

  (name, some(rest)) = text.cut('-') else return none
  (code, some("end")) = rest.cut('-') else return none
  open(try form_named(name), code)
}

// Whether a written carol's link has the checksum that its bends give with the written ending.
spec fn checksum_fits_written_ending(text: Str, opened: Keepsake) -> Bool {
  text.cut('-').0.strip_prefix("own_") is some(own)
    and own.cut('_') is (sum, some(packed))
    and replay(opened.piece, opened.bends, :current) is some(current)
    and checksum(packed, current.score) == sum
}

// The harm to avoid is a friend who's sung some other carol, because part of the link was lost.
pub proof fn no_link_opens_when_cut_short(whole: Str, part: Str) {
  require whole.starts_with(part) and part.size < whole.size
  claim read_walk(whole) is none or read_walk(part) is none
}

// Gives what follows "?walk=".
pub fn write(keepsake: Keepsake) -> Text {
  "{form_for(keepsake).name()}-{write_bends(keepsake.bends)}-end"
}

// What comes before a link's bends.
fn Form.name(self) -> Text {
  match self {
    :first(song) | :plain(song) => song.name
    :marked(song) => "early_{song.name}"
    :own(sum, packed) => "own_{sum}_{packed}"
  }
}

fn form_named(name: Str) -> Form? {
  if name.strip_prefix("own_") is some(own) {
    (sum, some(packed)) = own.cut('_') else return none
    return :own(sum, packed)
  }

  if name.strip_prefix("early_") is some(song) { return :marked(try Song.from_name(song)) }
  :plain(try Song.from_name(name))
}

// Settles a link's age, and makes its carol again.
fn open(form: Form, code: Str) -> Keepsake? {
  piece = try form.piece()
  bends = try read_bends(code, piece)
  match form {
    :first(_) | :marked(_) => replay(piece, bends, :earlier)
    :plain(_) => replay(piece, bends, age_of_plain_link(piece, bends))
    :own(sum, packed) => {
      for age in [Age.current, Age.earlier] {
        keepsake = replay(piece, bends, age) else continue
        if checksum(packed, keepsake.score) == sum { return keepsake }
      }

      none
    }
  }
}

// Chooses the form that will open as this carol. It's only marked if a plain one wouldn't.
fn form_for(keepsake: Keepsake) -> Form {
  // So a new walk's link is never marked as an earlier one.
  claim if keepsake.ends_as_written() { result is not :marked(_) }

  match keepsake.piece {
    :song(song) => {
      carol = song.carol()
      is_ending_bent = keepsake.score.beats[carol.ending()..] != carol.beats[carol.ending()..]
      needs_mark = is_ending_bent and age_of_plain_link(keepsake.piece, keepsake.bends) == :current
      if needs_mark { :marked(song) } else { :plain(song) }
    }
    :written(written) => {
      packed = pack(written.draft)
      :own(checksum(packed, keepsake.score), packed)
    }
  }
}

fn age_of_plain_link(piece: Piece, bends: [Bend]) -> Age {
  ending = piece.carol().ending()
  if bends.any(bend => bend.beat >= ending) { :earlier } else { :current }
}

fn Form.piece(self) -> Piece? {
  match self {
    :first(song) | :plain(song) | :marked(song) => :song(song)
    :own(_, packed) => :written(Frozen.of(try composition.compose(try unpack(packed))))
  }
}

// Gives none unless every bend can be made, in order.
fn replay(piece: Piece, bends: [Bend], age: Age) -> Keepsake? {
  claim if result is some(keepsake) { keepsake.piece == piece and keepsake.bends == bends }
  claim if result is some(keepsake) and age == :current { keepsake.ends_as_written() }

  var score = match age {
    :earlier => Score.with_loose_ending(piece.carol())
    :current => Score(piece.carol())
  }

  for bend in bends {
    score.sing_until(bend.beat)
    if score.bend(bend.voice, bend.direction) != bend { return none }
  }

  score.sing_until(score.beats.size)
  Keepsake { piece, score, bends, route: none }
}

// Each bend is three hex digits: two for its beat, and one for its voice and direction.
fn write_bends(bends: [Bend]) -> Text {
  bends.map(bend => "{bend.beat.hex(2)}{Int(bend.voice) * 2 + Int(bend.direction)}").join("")
}

fn read_bends(code: Str, piece: Piece) -> List<Bend>? {
  // The harm to avoid is a link that opens without some bend that its sender made.
  claim if result is some(bends) { bends.size * 3 == code.size }

  if code.size % 3 != 0 or code.size > most_bends(piece) * 3 { return none }

  var bends = List<Bend>()
  for digits in code.bytes.chunks(3) { bends.push(try read_bend(digits)) }
  bends
}

fn read_bend(digits: [u8]) -> Bend? {
  number = try (try digits.utf8()).parse_digits(16)
  Bend {
    beat: number / 16,
    voice: try Voice.all.get(number % 16 / 2),
    direction: Direction.all[number % 2],
  }
}

// A wren can't bend more often than it can spring, which is under 200 times in the longest of the
// page's carols, and about 800 in the longest that can be written.
fn most_bends(piece: Piece) -> Int {
  if piece is :song(_) { 300 } else { 900 }
}

// The other three parts aren't in a link, and another version of the page might write them
// differently. So this covers every note that's sung, as well as the draft.
fn checksum(packed: Str, score: Score) -> Text {
  notes = score.beats.flat_map(beat => Voice.all.map(voice => u8(beat.harmony.pitch(voice))))
  crc.crc32(crc.crc32(0, packed), notes).hex(8)
}

// This byte is never part of any text.
const separator: u8 = 0xff

// A hyphen parts the pieces of a link, so base64's is written as a dot.
fn pack(draft: Draft) -> Text {
  var bytes = concat([draft.title])
  settings: List<Text> = [draft.scale.name, draft.bar_beats, draft.beat_ms]
  for field in settings + draft.lines.flat_map(line => [line.tune, line.words]) {
    bytes.push(separator)
    bytes.extend(field)
  }

  codec.base64_url(bytes).replace("-", ".")
}

fn unpack(packed: Str) -> Draft? {
  bytes = try codec.from_base64_exact(packed.replace(".", "-"), codec.base64_url_safe)
  var fields = List<Text>()
  for field in bytes.split(separator) { fields.push(try field.utf8()) }
  [title, scale, bar_beats, beat_ms, ..] = fields else return none

  var lines = List<DraftLine>()
  for pair in fields[4..].chunks(2) {
    [tune, words] = pair else return none
    lines.push(DraftLine { tune, words })
  }

  Draft { title, scale: try Scale.from_name(scale), bar_beats, beat_ms, lines }
}
