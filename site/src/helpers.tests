// Ways to read the picture back. In a test's window a beat is 51 pixels wide, a step is 21 high,
// and the lowest pitch is at 586.
import json
import test_tabs { BrowserTab, css, open_blank_tab, open_tab }
import ./audio/speakers { Speakers }
import ./rules/cue { Cue }
import ./rules/draft { Draft, DraftLine, Scale }
import ./rules/pitch { Voice }

pub fn begin_walk() -> BrowserTab {
  tab = open_tab("/")
  tab.set_frame_rate(20)
  tab.click(css(".song", showing: "Silent Night"))
  tab
}

// Opens the editor from the first screen, and types a whole draft into it.
pub fn write_carol(tab: BrowserTab, typed: Draft) {
  tab.click("Write a carol")
  tab.type("Title", typed.title)
  tab.type("Key", typed.scale.label)
  tab.type("Beats in a bar", typed.bar_beats)
  tab.type("Beat in ms", typed.beat_ms)
  for index, line in typed.lines {
    if index == tab.count(css(".line")) { tab.click("Add a line") }
    tab.type("Line {index + 1} tune", line.tune)
    tab.type("Line {index + 1} words", line.words)
  }
}

// Opens the editor on a draft that an earlier visit left, which is quicker than typing it.
pub fn open_draft(typed: Draft) -> BrowserTab {
  tab = open_blank_tab()
  tab.store(:local, "draft", json.encode(typed))
  tab.visit("/")
  tab.click("Write a carol")
  tab
}

// What the editor's fields hold.
pub fn shown_draft(tab: BrowserTab) -> Draft {
  Draft {
    title: tab.value("Title"),
    scale: Scale.from_name(tab.value("Key")) else panic("no key is chosen"),
    bar_beats: tab.value("Beats in a bar"),
    beat_ms: tab.value("Beat in ms"),
    lines: List.filled_by(tab.count(css(".line")), index => DraftLine {
      tune: tab.value("Line {index + 1} tune"),
      words: tab.value("Line {index + 1} words"),
    }),
  }
}

// Reads the two numbers of a transform that's written "translate(X Y)".
pub fn place_of(tab: BrowserTab, selector: Str) -> (F64, F64) {
  transform = tab.attribute(css(selector), "transform") else panic("{selector} has no transform")
  (x, some(y)) =
    transform.replace("translate(", "").replace(")", "").cut(' ') else panic("{transform}")
  (x.to_float() else panic("{transform}"), y.to_float() else panic("{transform}"))
}

pub fn number_of(tab: BrowserTab, selector: Str, attribute: Str) -> F64 {
  tab.attribute(css(selector), attribute)?.to_float() else panic("{selector} has no {attribute}")
}

// The pitch that a singer's sounding ribbon is drawn at.
pub fn drawn_pitch(tab: BrowserTab, voice: Str) -> F64 {
  3.0 + (586.0 - place_of(tab, ".{voice} .sounding").1) / 21.0
}

pub fn drawn_chord(tab: BrowserTab) -> List<F64> {
  ["bass", "tenor", "alto", "soprano"].map(voice => drawn_pitch(tab, voice))
}

// Speakers that make no sound. A test reads what they were asked for from the port's calls.
pub data SilentSpeakers { delay_ms: Int = 0 }

pub SilentSpeakers is Speakers {
  fn wake(self) {}
  fn is_cut_off(self) -> Bool { false }
  fn delay_seconds(self) -> F64 { F64(@delay_ms) / 1000.0 }
  fn sing(self, _cue: Cue, _in_ms: Int) {}
  fn hush(self, _in_ms: Int) {}
  fn chime(self, _hertz: F64) {}
  fn mix(self, _soloist: Voice?, _is_muted: Bool) {}
}
