// Ways to compare what's heard with what's drawn. None of them uses the page's own sums or tables.
import test_tabs { BrowserTab, css, wait }
import ./audio/speakers { Speakers }
import ./helpers { number_of, open_copy }
import ./rules/draft
import ./rules/keepsake { Keepsake }
import ./rules/link
import ./rules/pitch { Voice }
import ./rules/samples

// The carols differ in tempo and in key, so a slip that suits one of them shows in the others.
pub table Sample | title: Str               | beat_ms: Int | beats: Int | longest_line: Int {
  silent_night   | "Silent Night"           | 400          | 144        | 24
  midwinter      | "In the Bleak Midwinter" | 380          | 128        | 32
  three_kings    | "We Three Kings"         | 420          | 99         | 27
  wenceslas      | "Wenceslas"              | 400          | 32         | 16
  nowell         | "The First Nowell"       | 350          | 48         | 24
  joy            | "Joy to the World"       | 250          | 54         | 30
}

// The address of the carol. The page's own have one bend for each singer, the last of them late.
pub fn Sample.link(self) -> Text {
  match self {
    :wenceslas => "/?walk={samples.wenceslas_link}"
    :joy => "/?walk={samples.earlier_joy_link}"
    :nowell => "/?walk={link.write(Keepsake.unbent(samples.piece_of(draft.example)))}"
    else => "/?carol={@name}&bends=0421a5331537"
  }
}

// The frequency of a note that's `steps` up the carol's scale from C2, to the nearest hertz.
pub fn Sample.hertz(self, steps: F64) -> Int {
  f = if self is :three_kings | :wenceslas { 92.4986 } else { 87.3071 }
  b = if self == :midwinter { 116.5409 } else { 123.4708 }
  step = steps.to_int_clamped()
  expect F64(step) == steps
  nearest([65.4064, 73.4162, 82.4069, f, 97.9989, 110.0, b][step % 7] * 2.0.powi(step / 7))
}

pub fn nearest(number: F64) -> Int { number.round().to_int_clamped() }

// A note, timed from the start of its carol.
pub data Span { hertz: Int, start_ms: Int, end_ms: Int }

pub const frame_ms = 100

// Lets the page run a frame at a time, and notes when each call to the speakers is due. The Clock
// is no use for that, since a fake reads it before the frame's time has been added.
pub type Tape {
  elapsed_ms: Int = 0,
  // When the first note began.
  began_ms: Int? = none,
  notes_read: Int = 0,
  hushes_read: Int = 0,
  held: Map<Voice, Span> = Map(),
  ended: Map<Voice, List<Span>> = Map(),
}

// Clicks what starts the singing, which runs its first frame at once.
pub fn Tape.start(tab: BrowserTab, target: Str, after: Tape = Tape {}) -> Tape {
  tab.set_frame_rate(1000 / frame_ms)
  tab.click(target)
  var tape = after.rest()
  tape.read_calls()
  tape
}

pub fn Tape.play_frame(edit self) {
  wait(Duration.from_ms(frame_ms))
  @elapsed_ms += frame_ms
  @read_calls()
}

pub fn Tape.play_until(edit self, sound_ms: Int) {
  while @is_blank() or @now_ms() < sound_ms { @play_frame() }
}

// Pauses the walk for a second, which the tape leaves out.
pub fn Tape.pause(edit self, tab: BrowserTab) {
  tab.click("Pause")
  wait(1s)
  @read_calls()
  tab.click("Walk on")
  @read_calls()
}

// A new tape, for whatever is sung after this one.
pub fn Tape.rest(self) -> Tape { Tape { notes_read: @notes_read, hushes_read: @hushes_read } }

pub fn Tape.is_blank(self) -> Bool { @began_ms is none }

// How much of the carol has left the page.
pub fn Tape.now_ms(self) -> Int {
  @elapsed_ms - (@began_ms else panic("nothing has been sung"))
}

// The notes that a singer has sung to their ends.
pub fn Tape.notes(self, voice: Voice) -> List<Span> { @ended.get(voice) else [] }

// The same for all four singers, from the bass up.
pub fn Tape.parts(self) -> List<List<Span>> { Voice.all.map(voice => @notes(voice)) }

fn Tape.read_calls(edit self) {
  for call in Speakers.sing.calls[@notes_read..] {
    (cue, in_ms) = (call.args.cue, call.args.in_ms)
    if @began_ms is none { @began_ms = @elapsed_ms + in_ms }
    due_ms = @now_ms() + in_ms
    @end_note(cue.voice, due_ms)
    @held[cue.voice] = Span { hertz: nearest(cue.hertz), start_ms: due_ms, end_ms: due_ms }
    @notes_read += 1
  }

  for call in Speakers.hush.calls[@hushes_read..] {
    for voice in Voice.all { @end_note(voice, @now_ms() + call.args.in_ms) }
    @hushes_read += 1
  }
}

fn Tape.end_note(edit self, voice: Voice, end_ms: Int) {
  note = @held.swap_remove(voice) else return
  @ended.get_or_insert(voice, []).push(Span { ..note, end_ms })
}

// A singer's notes on the last screen. The longest line is 400 wide, a step is 7 high, and the top
// of the highest pitch's bar is at 24.
pub fn sheet_notes(tab: BrowserTab, carol: Sample, voice: Voice) -> List<Span> {
  pixel_ms = F64(carol.beat_ms * carol.longest_line) / 400.0
  var notes = List<Span>()
  for line in 1..=tab.count(css(".sheet li")) {
    bars = ".sheet li:nth-child({line}) .{voice.name} .note"
    for index in 1..=tab.count(css(bars)) {
      bar = "{bars}:nth-of-type({index})"
      x = number_of(tab, bar, "x")
      notes.push(Span {
        hertz: carol.hertz(26.0 - (number_of(tab, bar, "y") - 24.0) / 7.0),
        start_ms: nearest(x * pixel_ms),
        end_ms: nearest((x + number_of(tab, bar, "width")) * pixel_ms),
      })
    }
  }

  notes
}

pub fn sheet_parts(tab: BrowserTab, carol: Sample) -> List<List<Span>> {
  Voice.all.map(voice => sheet_notes(tab, carol, voice))
}

pub fn hertz_on(notes: [Span], carol: Sample, beat: Int) -> Int? {
  notes.first_where(note => note.start_ms <= beat * carol.beat_ms < note.end_ms)?.hertz
}

// Each singer's last note is in `chord`, and lasts all through the ending.
pub fn expect_ending(parts: [List<Span>], carol: Sample, ending: Int, chord: [Int]) {
  last = parts.filter_map(notes => notes.last())
  expect last.map(note => note.hertz) == chord
  expect last.all(note => note.start_ms <= ending * carol.beat_ms)
  expect last.all(note => note.end_ms == carol.beats * carol.beat_ms)
}

// The last screen, its singing back and its link in another browser all have the walk's notes.
pub fn expect_same_everywhere(tab: BrowserTab, carol: Sample, walked: Tape) {
  expect sheet_parts(tab, carol) == walked.parts()
  var encore = walked.rest()
  encore.play_until(carol.beats * carol.beat_ms + 100)
  expect encore.parts() == walked.parts()

  theirs = open_copy(tab)
  expect sheet_parts(theirs, carol) == walked.parts()
  var gift = Tape.start(theirs, "Sing it", after: encore)
  gift.play_until(carol.beats * carol.beat_ms + 100)
  expect gift.parts() == walked.parts()
}
