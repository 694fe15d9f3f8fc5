// A draft's limits, which the checks, their messages and the editor's guide all take from here. The
// tune's range is the soprano's, in pitch.stet.
//
// The claims and the tests have numbers of their own, to check these. So after changing a limit,
// see what `stet prove` and `stet test` report.

pub const most_title_characters = 40

pub const fewest_bar_beats = 2
pub const most_bar_beats = 12

pub const shortest_beat_ms = 250
pub const longest_beat_ms = 1000

pub const fewest_lines = 2
pub const most_lines = 8

pub const fewest_line_beats = 8
pub const most_line_beats = 48
pub const most_line_characters = 160

pub const most_note_beats = 16

// This is for the whole carol. A link has two hex digits for a beat, so it can't name any more.
pub const most_beats = 256
