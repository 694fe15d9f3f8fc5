// Drafts that several files' tests share.
import random
import ./composition { Composition }
import ./draft { Draft, DraftLine, Scale }
import ./manuscript { Tempo }
import ./piece { Piece }

pub const wenceslas = Draft {
  title: "Wenceslas",
  scale: :g_major,
  bar_beats: "4",
  beat_ms: "400",
  lines: [
    DraftLine {
      tune: "G4 G4 G4 A4 G4 G4 D4:2 E4 D4 E4 F#4 G4:2 G4:2",
      words: "Good King Wen-ces-las looked out, on the feast of Ste-phen,",
    },
    DraftLine {
      tune: "D5 C5 B4 A4 B4 A4 G4:2 E4 D4 E4 F4 G4:2 G4:2",
      words: "Bright-ly shone the moon that night, though the frost was cru-el.",
    },
  ],
}

// Wenceslas with two bends, as the first version that had written carols sent it.
pub const wenceslas_link = [
  "own_d8cf23c7_V2VuY2VzbGFz_2dfbWFqb3L_NP80MDD_RzQgRzQgRzQgQTQgRzQgRzQgRDQ6MiBFNCBENCBFNCBGI",
  "zQgRzQ6MiBHNDoy_0dvb2QgS2luZyBXZW4tY2VzLWxhcyBsb29rZWQgb3V0LCBvbiB0aGUgZmVhc3Qgb2YgU3RlLXB",
  "oZW4s_0Q1IEM1IEI0IEE0IEI0IEE0IEc0OjIgRTQgRDQgRTQgRjQgRzQ6MiBHNDoy_0JyaWdodC1seSBzaG9uZSB0a",
  "GUgbW9vbiB0aGF0IG5pZ2h0LCB0aG91Z2ggdGhlIGZyb3N0IHdhcyBjcnUtZWwu-0420a5-end",
].join("")

const packed_joy = [
  "Sm95IHRvIHRoZSBXb3JsZP9jX21ham9y_zj_MjUw_0M1OjQgQjQ6MyBBNCBHNDo2IEY0OjIgRTQ6NCBENDo0IEM0Ojb__0",
  "c0OjIgQTQ6NiBBNDoyIEI0OjYgQjQ6MiBDNTo2_w",
].join("")

// Joy to the World with nothing touched, as it was sent while its ending could be bent, and since.
pub const earlier_joy_link = "own_a6e14797_{packed_joy}-0420821101501b12122f1342-end"
pub const current_joy_link = "own_129a118f_{packed_joy}-0420821101501b12122f1-end"

pub fn wordless(tunes: [Text], scale: Scale = :c_major, beat_ms: Int = 250) -> Draft {
  lines = tunes.map(tune => DraftLine { tune })
  Draft { title: "La", scale, bar_beats: "4", beat_ms: "{beat_ms}", lines }
}

// As many notes as a carol can have, each as far as it can be from the last.
pub fn leaps(scale: Scale, beat_ms: Int = 250) -> Draft {
  wordless(List.filled(8, "C4 A5 ".repeat(16)), scale: scale, beat_ms: beat_ms)
}

pub fn composed(draft: Draft) -> Composition {
  composition.compose(draft) else panic("the draft was refused")
}

pub fn piece_of(draft: Draft) -> Piece { :written(Frozen.of(composed(draft))) }

// Any carol that the limits allow. Its tune is made from a seed, since long lists are rarely drawn.
pub data Sketch { seed: u32, scale: Scale, beat_ms: Tempo, lengths: Lengths }

type Lengths = List<Length> where 2 <= it.size <= 8
pub type Length = Int where 8 <= it <= 48

// The pitch and the length of each line's notes. Lines that would pass 256 beats are left out.
pub fn Sketch.notes(self) -> List<List<(Int, Int)>> {
  var dice = random.new(@seed), lines = List<List<(Int, Int)>>(), total = 0, pitch = 18
  (widest_leap, longest_note) = ([1, 3, 12][dice.below(3)], [1, 3, 16][dice.below(3)])
  for length in @lengths {
    total += length
    if total > 256 { break }
    var notes = List<(Int, Int)>(), left: Int = length
    while left > 0 {
      pitch = (pitch + dice.below(2 * widest_leap + 1) - widest_leap).clamp(14, 26)
      beats = min(1 + dice.below(longest_note), left)
      notes.push((pitch, beats))
      left -= beats
    }

    lines.push(notes)
  }

  lines
}

pub fn Sketch.draft(self) -> Draft {
  names = "C4 D4 E4 F4 G4 A4 B4 C5 D5 E5 F5 G5 A5".words().list()
  tunes =
    @notes().map(line => line.map(((pitch, beats)) => "{names[pitch - 14]}:{beats}").join(" "))
  wordless(tunes, scale: @scale, beat_ms: @beat_ms)
}

// The longest title and words, with no space to wrap at in the title or the first line.
pub fn wordy() -> Draft {
  var typed = Draft { ..leaps(:g_major), title: "W".repeat(40) }
  for edit line in typed.lines { line.words = "snow ".repeat(32) }
  typed.lines[0].words = "moon-".repeat(32)
  typed
}
