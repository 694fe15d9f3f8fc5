// A carol as it's typed, mistakes and all.
import json { Json }
import unicode
import ./pitch { Key, Letter }

// `home` is the root of the chord that the key rests on.
pub table Scale | label: Str | key: Key   | home: Letter {
  c_major       | "C major"  | :natural   | 0
  f_major       | "F major"  | :one_flat  | 3
  g_major       | "G major"  | :one_sharp | 4
  a_minor       | "A minor"  | :natural   | 5
  d_minor       | "D minor"  | :one_flat  | 1
  e_minor       | "E minor"  | :one_sharp | 2
}

Scale is Json

pub data DraftLine { tune: Text = "", words: Text = "" }
DraftLine is Json

pub data Draft { title: Text, scale: Scale, bar_beats: Text, beat_ms: Text, lines: List<DraftLine> }
Draft is Json

// Its words and tune are in the public domain.
pub const example = Draft {
  title: "The First Nowell",
  scale: :c_major,
  bar_beats: "6",
  beat_ms: "350",
  lines: [
    DraftLine {
      tune: "E4 D4 C4:3 D4 E4 F4 G4:4 A4 B4 C5:2 B4:2 A4:2 G4:4",
      words: "The ~ first ~ No- ~ well the ~ an-gel did say",
    },
    DraftLine {
      tune: "A4 B4 C5:2 B4:2 A4:2 G4:2 A4:2 B4:2 C5:2 G4:2 F4:2 E4:4",
      words: "was to cer-tain poor shep-herds in fields as they lay.",
    },
  ],
}

// The same carol, without the spaces that mean nothing.
pub fn Draft.tidied(self) -> Draft {
  Draft {
    ..self,
    bar_beats: unicode.trim(@bar_beats),
    beat_ms: unicode.trim(@beat_ms),
    lines: @lines.map(line => DraftLine { ..line, tune: unicode.words(line.tune).join(" ") }),
  }
}
