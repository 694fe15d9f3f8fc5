// The page's own three carols. Their words and tunes are in the public domain.
import ./carol { BeatLength, Carol, Lantern, Line, Vowel }
import ./harmony { Harmony }
import ./notation
import ./pitch { Key, Letter, Pitch, Voice }

pub table Song | title: Str               | difficulty: Str {
  silent_night | "Silent Night"           | "A gentle walk"
  midwinter    | "In the Bleak Midwinter" | "Deeper snow"
  three_kings  | "We Three Kings"         | "The long way round"
}

pub fn Song.carol(self) -> read Carol { carols[Int(self)] }

pub fn Song.next(self) -> Song { Song.all[(Int(self) + 1) % Song.all.size] }

// Each carol's last lantern is in its ending, so it hangs on a written ribbon.
const carols: List<Carol> = [
  make_carol(:natural, 400, 6, silent_night),
  make_carol(:one_flat, 380, 8, midwinter),
  make_carol(:one_sharp, 420, 3, three_kings),
]

// The first four fields each have one word for each syllable, and `chords` has their roots.
data SongLine { words: Text, vowels: Text, tune: Text, chords: Text, lanterns: List<SongLantern> }

// It hangs `steps` above the written note of `voice`, on a beat that's counted in its line.
data SongLantern { beat: Int, voice: Voice, steps: Int }

// This runs as the page is built, so a slip in a line fails the build.
fn make_carol(key: Key, beat_ms: BeatLength, bar_beats: Int, lines: [SongLine]) -> Carol {
  var carol = Carol { key, beat_ms, bar_beats }
  for line in lines { add_line(edit carol, line) }
  carol
}

fn add_line(edit carol: Carol, source: SongLine) {
  (vowels, tune) = (source.vowels.words().list(), source.tune.words().list())
  chords = source.chords.words().list()
  var line = Line { start: carol.beats.size, end: carol.beats.size, syllables: [] }
  for index, text in source.words.words() {
    note = notation.read_note(tune[index], carol.key) catch fault {
      panic("{tune[index]} {fault.complaint}")
    }

    root = pitch.parse_letter(chords[index][0]) else panic("{chords[index]} isn't a chord")
    vowel = Vowel.from_name(vowels[index]) else panic("{vowels[index]} isn't a vowel")
    chord = voicing_under(note.pitch, root, carol.beats.last()?.harmony)
    carol.add_syllable(edit line, text, vowel, chord, note.beats)
  }

  for lantern in source.lanterns {
    beat = line.start + lantern.beat
    height = carol.beats[beat].harmony.pitch(lantern.voice) + lantern.steps
    carol.lanterns.push(Lantern { beat, pitch: height })
  }

  carol.lines.push(line)
}

// Finds a full, open chord under a note of the tune, which is easy to reach from the last one.
// arranger.stet would choose other notes, and links to these carols rely on the ones chosen here.
fn voicing_under(note: Pitch, root: Letter, previous: Harmony?) -> Harmony {
  harmony.voicings(root)
      .filter(choice => choice.soprano == note)
      .min_by(choice => 6 * choice.roughness() + choice.unevenness() + leap(previous, choice))
    else panic("the tune's note isn't in its chord")
}

fn leap(previous: Harmony?, choice: Harmony) -> Int {
  previous.map(it => harmony.distance(it, choice)) else 0
}

const silent_night: List<SongLine> = [
  SongLine {
    words: "Si- ~ lent night, ho- ~ ly night,",
    vowels: "a a e a o o i a",
    tune: "G4:3 A4:1 G4:2 E4:6 G4:3 A4:1 G4:2 E4:6",
    chords: "C F C C C F C C",
    lanterns: [
      SongLantern { beat: 8, voice: :tenor, steps: -1 },
      SongLantern { beat: 21, voice: :soprano, steps: 0 },
    ],
  },
  SongLine {
    words: "all is calm, all is bright",
    vowels: "o i a o i a",
    tune: "D5:4 D5:2 B4:6 C5:4 C5:2 G4:6",
    chords: "G G G A F C",
    lanterns: [SongLantern { beat: 15, voice: :soprano, steps: 1 }],
  },
  SongLine {
    words: "round yon vir- ~ gin moth- er and child.",
    vowels: "a o e e i a e a a",
    tune: "A4:4 A4:2 C5:3 B4:1 A4:2 G4:3 A4:1 G4:2 E4:6",
    chords: "F D F G F C F C C",
    lanterns: [
      SongLantern { beat: 10, voice: :alto, steps: -1 },
      SongLantern { beat: 21, voice: :bass, steps: 0 },
    ],
  },
  SongLine {
    words: "Ho- ly in- fant, so ten- der and mild,",
    vowels: "o i i a o e e a a",
    tune: "A4:4 A4:2 C5:3 B4:1 A4:2 G4:3 A4:1 G4:2 E4:6",
    chords: "F D F G F C F E A",
    lanterns: [SongLantern { beat: 14, voice: :tenor, steps: 1 }],
  },
  SongLine {
    words: "sleep in heav- en- ly peace, ~",
    vowels: "i i e e i i i",
    tune: "D5:4 D5:2 F5:3 D5:1 B4:2 C5:6 E5:6",
    chords: "G G D G G A C",
    lanterns: [
      SongLantern { beat: 10, voice: :alto, steps: 0 },
      SongLantern { beat: 21, voice: :soprano, steps: 1 },
    ],
  },
  SongLine {
    words: "sleep ~ in heav- en- ly peace.",
    vowels: "i i i e e i i",
    tune: "C5:3 G4:1 E4:2 G4:3 F4:1 D4:2 C4:12",
    chords: "C C A G D G C",
    lanterns: [SongLantern { beat: 22, voice: :alto, steps: 0 }],
  },
]

const midwinter: List<SongLine> = [
  SongLine {
    words: "In the bleak mid- win- ter, frost- y wind made moan,",
    vowels: "i a i i i e o i i e o",
    tune: "A4:3 B4:1 C5:2 A4:2 G4:4 F4:4 G4:3 A4:1 G4:2 D4:2 G4:8",
    chords: "F B F F C D G D G B C",
    lanterns: [
      SongLantern { beat: 13, voice: :alto, steps: -1 },
      SongLantern { beat: 28, voice: :soprano, steps: 2 },
    ],
  },
  SongLine {
    words: "earth stood hard as i- ron, wa- ter like a stone.",
    vowels: "e u a a a o o e a a o",
    tune: "A4:3 B4:1 C5:2 A4:2 G4:4 F4:4 G4:2 A4:2 G4:3 F4:1 F4:8",
    chords: "F B F F C D G F C F F",
    lanterns: [
      SongLantern { beat: 10, voice: :tenor, steps: -1 },
      SongLantern { beat: 18, voice: :bass, steps: 1 },
      SongLantern { beat: 29, voice: :alto, steps: 1 },
    ],
  },
  SongLine {
    words: "Snow had fall- en, snow on snow, snow ~ on ~ snow,",
    vowels: "o a o e o o o o o o o o",
    tune: "B4:3 A4:1 B4:2 C5:2 D5:2 D5:2 A4:4 C5:2 A4:2 G4:2 F4:2 E4:8",
    chords: "B F G F B G D F D G B C",
    lanterns: [
      SongLantern { beat: 9, voice: :soprano, steps: 2 },
      SongLantern { beat: 19, voice: :tenor, steps: 1 },
      SongLantern { beat: 29, voice: :bass, steps: -1 },
    ],
  },
  SongLine {
    words: "in the bleak mid- win- ter, long ~ ~ a- go.",
    vowels: "i a i i i e o o o a o",
    tune: "A4:3 B4:1 C5:2 A4:2 G4:4 F4:4 G4:2 A4:2 G4:3 F4:1 F4:8",
    chords: "F B F F C D G F C F F",
    lanterns: [
      SongLantern { beat: 13, voice: :bass, steps: 2 },
      SongLantern { beat: 30, voice: :soprano, steps: 0 },
    ],
  },
]

const three_kings: List<SongLine> = [
  SongLine {
    words: "We three kings of O- ri- ent are, bear- ing gifts we tra- verse a- far,",
    vowels: "i i i o o i e a e i i i a e a a",
    tune: "B4:2 A4:1 G4:2 E4:1 F4:1 G4:1 F4:1 E4:3 B4:2 A4:1 G4:2 E4:1 F4:1 G4:1 F4:1 E4:3",
    chords: "E A E E B E B E E A E C B E B E",
    lanterns: [
      SongLantern { beat: 7, voice: :bass, steps: 1 },
      SongLantern { beat: 16, voice: :alto, steps: -1 },
      SongLantern { beat: 23, voice: :soprano, steps: 3 },
    ],
  },
  SongLine {
    words: "field and foun- tain, moor and moun- ~ tain, fol- low- ing yon- der star. O ~",
    vowels: "i a a e u a a a e o o i o e a o o",
    tune: "G4:2 G4:1 A4:2 A4:1 B4:2 B4:1 D5:1 C5:1 B4:1 A4:1 B4:1 A4:1 G4:2 F4:1 E4:3 F4:2 A4:1",
    chords: "E E D D G G G C G A G A E B E D D",
    lanterns: [
      SongLantern { beat: 10, voice: :tenor, steps: -1 },
      SongLantern { beat: 19, voice: :soprano, steps: 4 },
    ],
  },
  SongLine {
    words: "star of won- der, star of night, star with roy- al beau- ty bright,",
    vowels: "a o a e a o a a i o a u i a",
    tune: "G4:2 G4:1 G4:2 D4:1 G4:2 E4:1 G4:3 G4:2 G4:1 G4:2 D4:1 G4:2 E4:1 G4:3",
    chords: "G G G G E C G G G G G E C G",
    lanterns: [
      SongLantern { beat: 7, voice: :soprano, steps: 3 },
      SongLantern { beat: 21, voice: :bass, steps: -1 },
    ],
  },
  SongLine {
    words: "west- ward lead- ing, still pro- ceed- ing, guide us to thy per- fect light.",
    vowels: "e o i i i o i i a a u a e e a",
    tune: "G4:2 G4:1 A4:2 B4:1 C5:2 B4:1 A4:2 B4:1 G4:2 G4:1 G4:2 D4:1 G4:2 E4:1 G4:6",
    chords: "E E D G C G D G G G E G E C G",
    lanterns: [
      SongLantern { beat: 7, voice: :bass, steps: 2 },
      SongLantern { beat: 15, voice: :alto, steps: 1 },
      SongLantern { beat: 24, voice: :soprano, steps: 0 },
    ],
  },
]
