// A finished carol fits in a link, since its bends are enough to make it again.
import ./keepsake { Keepsake }
import ./pitch { Voice }
import ./score { Bend, Direction, Score }
import ./songbook { Song }

// A wren can't bend more often than it can spring, which is under 200 times in the longest carol.
const most_bends = 300

// This is like "silent_night-0420a5-end". A link that has been cut short has lost its ending.
pub fn write(keepsake: Keepsake) -> Text {
  "{keepsake.song.name}-{write_bends(keepsake.bends)}-end"
}

pub fn read_whole(text: Str) -> Keepsake? {
  claim never panics
  claim terminates

  (name, some(rest)) = text.cut('-') else return none
  (code, some("end")) = rest.cut('-') else return none
  read(name, code)
}

// The harm to avoid is a friend who's sung some other carol, because part of the link was lost.
pub proof fn no_link_opens_when_cut_short(whole: Str, part: Str) {
  require whole.starts_with(part) and part.size < whole.size
  claim read_whole(whole) is none or read_whole(part) is none
}

// Each bend is three hex digits: two for its beat, and one for its voice and direction.
fn write_bends(bends: [Bend]) -> Text {
  bends.map(bend => "{bend.beat.hex(2)}{Int(bend.voice) * 2 + Int(bend.direction)}").join("")
}

// Gives none unless every bend can be made, in order.
pub fn read(name: Str, code: Str) -> Keepsake? {
  // Anyone can write a link.
  claim never panics
  claim terminates

  song = try Song.from_name(name)
  if code.size % 3 != 0 or code.size > most_bends * 3 { return none }

  var score = Score(song.carol()), bends = List<Bend>()
  for digits in code.bytes.chunks(3) {
    bend = try read_bend(digits)
    score.sing_until(bend.beat)
    if score.bend(bend.voice, bend.direction) != bend { return none }
    bends.push(bend)
  }

  score.sing_until(score.beats.size)
  Keepsake { song, score, bends, route: none }
}

fn read_bend(digits: [u8]) -> Bend? {
  number = try (try digits.utf8()).parse_digits(16)
  Bend {
    beat: number / 16,
    voice: try Voice.all.get(number % 16 / 2),
    direction: Direction.all[number % 2],
  }
}
