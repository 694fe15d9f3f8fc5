// Steps that the page's tests share, and ways to read the picture back.
import json
import test_tabs { BrowserTab, becomes_true, css, open_blank_tab, open_tab, role }
import ./audio/speakers { Speakers }
import ./rules/cue { Cue }
import ./rules/draft { Draft, DraftLine, Scale }
import ./rules/pitch { Voice }

// Where things are in a test's window, in pixels. These are worked out by hand, to check the page.
pub const wren_x = 345.0
pub const beat_width = 51.0
const lowest_pitch_y = 586.0
const step_height = 21.0

// A carol's button on the first screen. Part of its title will do.
pub fn song_button(title: Str) -> Text { css(".song", showing: title) }

pub fn begin_walk(title: Str = "Silent Night", frame_rate: Int = 20) -> BrowserTab {
  tab = open_tab("/")
  walk_song(tab, title, frame_rate: frame_rate)
  tab
}

// Begins a walk from the first screen. A long one is much quicker with few frames.
pub fn walk_song(tab: BrowserTab, title: Str, frame_rate: Int = 20) {
  tab.set_frame_rate(frame_rate)
  tab.click(song_button(title))
}

pub fn begin_on_touch_screen(width: Int = 1280, height: Int = 800) -> BrowserTab {
  tab = open_blank_tab()
  tab.resize(width, height)
  tab.add_touch_screen()
  tab.visit("/")
  walk_song(tab, "Silent Night")
  tab
}

pub fn expect_wren_on(tab: BrowserTab, voice: Str) {
  expect tab.is_visible(role(:img, "A wren on the {voice}'s ribbon"))
}

pub fn is_on_last_screen(tab: BrowserTab) -> Bool { tab.count(css(".finale")) == 1 }

pub fn wait_for_last_screen(tab: BrowserTab, at_most: Duration = 60s) {
  expect becomes_true(at_most, () => is_on_last_screen(tab))
}

// What the last screen says of the walk.
pub fn summary_in(tab: BrowserTab) -> Text {
  [summary] = tab.texts(css("hgroup p")) else panic("there isn't just one summary")
  summary
}

// The link that Copy link gives, without its site.
pub fn copy_address(tab: BrowserTab) -> Text {
  tab.click("Copy link")
  "/?{tab.copied()?.cut('?').1 else panic("no link was copied")}"
}

// Opens what Copy link gives, in another browser.
pub fn open_copy(tab: BrowserTab) -> BrowserTab { open_tab(copy_address(tab), browser: "friend") }

pub const damage_warning = "That link is damaged, so its carol can't be sung."

// Opens the editor from the first screen, and types a whole draft into it.
pub fn write_carol(tab: BrowserTab, typed: Draft) {
  tab.click("Write a carol")
  tab.type("Title", typed.title)
  tab.type("Key", typed.scale.label)
  tab.type("Beats in a bar", typed.bar_beats)
  tab.type("Beat in ms", typed.beat_ms)
  for index, line in typed.lines {
    if index == tab.count(css(".line")) { tab.click("Add a line") }
    tab.type("Line {index + 1} tune", line.tune)
    tab.type("Line {index + 1} words", line.words)
  }
}

// Opens the editor on a draft that an earlier visit left, which is quicker than typing it.
pub fn open_draft(typed: Draft) -> BrowserTab {
  tab = open_blank_tab()
  tab.store(:local, "draft", json.encode(typed))
  tab.visit("/")
  tab.click("Write a carol")
  tab
}

// What the editor's fields hold.
pub fn shown_draft(tab: BrowserTab) -> Draft {
  Draft {
    title: tab.value("Title"),
    scale: Scale.from_name(tab.value("Key")) else panic("no key is chosen"),
    bar_beats: tab.value("Beats in a bar"),
    beat_ms: tab.value("Beat in ms"),
    lines: List.filled_by(tab.count(css(".line")), index => DraftLine {
      tune: tab.value("Line {index + 1} tune"),
      words: tab.value("Line {index + 1} words"),
    }),
  }
}

// Reads the two numbers of a transform that's written "translate(X Y)".
pub fn place_of(tab: BrowserTab, selector: Str) -> (F64, F64) {
  transform = tab.attribute(css(selector), "transform") else panic("{selector} has no transform")
  (x, some(y)) =
    transform.replace("translate(", "").replace(")", "").cut(' ') else panic("{transform}")
  (x.to_float() else panic("{transform}"), y.to_float() else panic("{transform}"))
}

pub fn number_of(tab: BrowserTab, selector: Str, attribute: Str) -> F64 {
  tab.attribute(css(selector), attribute)?.to_float() else panic("{selector} has no {attribute}")
}

// How many beats have gone by the wren, with the fraction of this one.
pub fn beats_passed(tab: BrowserTab) -> F64 { (wren_x - place_of(tab, ".carol").0) / beat_width }

// The pitch that a singer's sounding ribbon is drawn at.
pub fn drawn_pitch(tab: BrowserTab, voice: Str) -> F64 {
  3.0 + (lowest_pitch_y - place_of(tab, ".{voice} .sounding").1) / step_height
}

pub fn drawn_chord(tab: BrowserTab) -> List<F64> {
  ["bass", "tenor", "alto", "soprano"].map(voice => drawn_pitch(tab, voice))
}

// Speakers that make no sound. A test reads what they were asked for from the port's calls.
pub data SilentSpeakers { delay_ms: Int = 0 }

pub SilentSpeakers is Speakers {
  fn wake(self) {}
  fn is_cut_off(self) -> Bool { false }
  fn delay_seconds(self) -> F64 { F64(@delay_ms) / 1000.0 }
  fn sing(self, _cue: Cue, _in_ms: Int) {}
  fn hush(self, _in_ms: Int) {}
  fn chime(self, _hertz: F64) {}
  fn mix(self, _soloist: Voice?, _is_muted: Bool) {}
}
