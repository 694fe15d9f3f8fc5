// Drafts that several files' tests share.
import ./draft { Draft, DraftLine, Scale }

pub const wenceslas = Draft {
  title: "Wenceslas",
  scale: :g_major,
  bar_beats: "4",
  beat_ms: "400",
  lines: [
    DraftLine {
      tune: "G4 G4 G4 A4 G4 G4 D4:2 E4 D4 E4 F#4 G4:2 G4:2",
      words: "Good King Wen-ces-las looked out, on the feast of Ste-phen,",
    },
    DraftLine {
      tune: "D5 C5 B4 A4 B4 A4 G4:2 E4 D4 E4 F4 G4:2 G4:2",
      words: "Bright-ly shone the moon that night, though the frost was cru-el.",
    },
  ],
}

pub fn wordless(tunes: [Text], scale: Scale = :c_major, beat_ms: Int = 250) -> Draft {
  lines = tunes.map(tune => DraftLine { tune })
  Draft { title: "La", scale, bar_beats: "4", beat_ms: "{beat_ms}", lines }
}

// As many notes as a carol can have, each as far as it can be from the last.
pub fn leaps(scale: Scale, beat_ms: Int = 250) -> Draft {
  wordless(List.filled(8, "C4 A5 ".repeat(16)), scale: scale, beat_ms: beat_ms)
}
