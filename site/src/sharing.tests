import test_tabs { BrowserTab, css, open_tab, wait }
import ./audio/speakers { Speakers }
import ./helpers {
  SilentSpeakers, copy_address, damage_warning, expect_wren_on, is_on_last_screen, open_draft,
  place_of, summary_in, wait_for_last_screen, walk_song,
}
import ./listening { Sample, sheet_notes }
import ./rules/draft { Draft }
import ./rules/pitch { Voice }
import ./rules/samples { wenceslas }

with test_tabs, Speakers = SilentSpeakers {}

test "a link's carol waits to be asked for, and is then sung with its bends" {
  tab = open_tab("/?carol=midwinter&bends=007")
  wait(3s)
  expect tab.texts(css("h1")) == ["In the Bleak Midwinter, as the wren left it"]
  expect Speakers.sing.calls.is_empty()
  tab.click("Sing it")
  wait(200ms)

  // The tune's first A has been flicked up to B flat.
  expect Speakers.sing.calls[3].args.cue.hertz.is_near(466.16, 0.01)
}

test "Copy link gives the carol's link, and says so" {
  tab = open_tab("/?carol=three_kings&bends=042")
  tab.click("Copy link")
  expect tab.copied()?.ends_with("/?walk=three_kings-042-end") == true
  expect tab.is_visible("Copied. Whoever opens the link can hear your carol.")
}

test "a damaged link says so, and leaves the carols to choose from" {
  tab = open_tab("/?carol=midwinter&bends=04")
  expect tab.is_visible(damage_warning)
  expect tab.count(css(".song")) == 3
}

test "whichever button is pressed on the last screen, the carol is still there or one step back" {
  set_time_limit(120s)
  address = "/?carol=three_kings&bends=042"
  tab = open_tab(address)
  expect tab.count(css("button")) == 7
  tab.click(
    each(
      "All carols",
      "Mute",
      "Sing it",
      "Copy link",
      "Save sound",
      "Walk this carol",
      "Next carol",
    )
  )
  wait(500ms)
  if not is_on_last_screen(tab) { tab.back() }
  expect tab.address() == address
  expect tab.texts(css("h1")) == ["We Three Kings, as the wren left it"]
  expect summary_in(tab) == "1 ribbon pressed down, and 0 flicked up."
}

test "Back silences a walk, and Forward finds it paused where it was" {
  tab = open_tab("/?carol=three_kings&bends=042")
  tab.set_frame_rate(10)
  tab.click("Next carol")
  tab.press("up")
  wait(1s)
  (left_at, hushes) = (place_of(tab, ".carol"), Speakers.hush.calls.size)
  tab.back()
  notes = Speakers.sing.calls.size
  wait(2s)
  expect Speakers.hush.calls.size == hushes + 1 and Speakers.sing.calls.size == notes
  tab.forward()
  expect place_of(tab, ".carol") == left_at
  tab.click("Walk on")
  tab.press("up")
  expect_wren_on(tab, "soprano")
}

test "Forward ends the singing of the carol that it leaves" {
  tab = open_tab("/?carol=three_kings&bends=042")
  tab.set_frame_rate(10)
  tab.click("All carols")
  tab.back()
  tab.click("Sing it")
  wait(1s)
  tab.forward()
  notes = Speakers.sing.calls.size
  wait(2s)
  expect notes > 0 and Speakers.sing.calls.size == notes and Speakers.hush.calls.size == 1
  expect tab.count(css(".song")) == 3
}

// Walks Silent Night to its end, hopping or else touching nothing, and copies its link.
fn copy_a_walk(tab: BrowserTab, is_hopping: Bool) -> Text {
  walk_song(tab, "Silent Night", frame_rate: 4)
  if is_hopping { tab.key_down("right") }
  wait_for_last_screen(tab)
  wait(2s)
  tab.click("Stop")
  copy_address(tab)
}

test "a link that has lost its last bend isn't offered as the carol that was sent" {
  set_time_limit(120s)
  tab = open_tab("/")
  address = copy_a_walk(tab, false)
  tab.visit(address.first_bytes(address.size - 3))
  expect tab.count(css(".song")) == 3
}

// The whole address opens with this summary, and no shorter beginning of it opens at all.
fn expect_only_whole(tab: BrowserTab, address: Str, name: Str, summary: Str) {
  for size in "/?".size..address.size {
    tab.visit(address.first_bytes(size))
    expect tab.count(css(".song")) == 3 and not is_on_last_screen(tab)
    if address.first_bytes(size).contains(name) { expect tab.is_visible(damage_warning) }
  }

  tab.visit(address)
  expect summary_in(tab) == summary
  expect not tab.is_visible(damage_warning)
}

test "a walk's link, from the address bar or Copy link, opens only if it's whole" {
  set_time_limit(5m)
  (is_hopping, summary) =
    each((false, "22 ribbons pressed down, and 0 flicked up."), (true, "Not one ribbon was bent."))
  tab = open_tab(each("/", "/?from=a_friend#top"))
  address = copy_a_walk(tab, is_hopping)
  expect tab.address() == address
  expect_only_whole(tab, address, "silent_night", summary)
}

test "a link of the first form still opens, and its copy opens only if it's whole" {
  set_time_limit(5m)
  (name, rest, summary) = each(
    ("silent_night", "&bends=0420a5", "1 ribbon pressed down, and 1 flicked up."),
    ("silent_night", "&bends=7b3", "0 ribbons pressed down, and 1 flicked up."),
    ("midwinter", "", "Not one ribbon was bent."),
    ("three_kings", "&bends=042&from=a_friend#top", "1 ribbon pressed down, and 0 flicked up."),
  )
  tab = open_tab("/?carol={name}{rest}")
  expect summary_in(tab) == summary
  expect_only_whole(tab, copy_address(tab), name, summary)
}

// Where the lanterns hang that are in sight as a walk begins.
fn first_lanterns(tab: BrowserTab) -> List<Text?> {
  tab.click("Walk this carol")
  expect tab.count(css(".lantern")) == 3
  [1, 2, 3].map(nth => tab.attribute(css(".carol > :nth-child({nth} of .lantern)"), "transform"))
}

test "a written carol's link opens in another browser as it was heard, and only if it's whole" {
  set_time_limit(40m)
  title = `<b>Noël</b> & "co"-end`
  mine = open_draft(Draft { ..wenceslas, title })
  mine.set_frame_rate(4)
  lanterns = first_lanterns(mine)
  wait(3s)
  mine.press("up")
  wait(12s)
  mine.click("Stop")
  address = copy_address(mine)
  expect mine.address() == address

  theirs = open_tab(address, browser: "friend")
  expect theirs.texts(css("h1")) == ["{title}, as the wren left it"]
    and theirs.count(css("h1 b")) == 0
  summary = "4 ribbons pressed down, and 1 flicked up."
  expect summary_in(mine).ends_with(summary)
  expect theirs.texts(css(".words")) == mine.texts(css(".words"))
  for voice in Voice.all {
    expect sheet_notes(theirs, Sample.wenceslas, voice)
      == sheet_notes(mine, Sample.wenceslas, voice)
  }

  expect first_lanterns(theirs) == lanterns and theirs.texts(css("h1")) == [title]
  theirs.click("Pause")
  expect_only_whole(theirs, address, "?walk", summary)
}

test "a link to one of the three carols can have 300 bends, and no more" {
  set_time_limit(120s)
  code = "042043".repeat(150)
  tab = open_tab("/?walk=silent_night-{code}-end")
  expect summary_in(tab) == "150 ribbons pressed down, and 150 flicked up."
  tab.visit("/?walk=silent_night-{code}042-end")
  expect tab.is_visible(damage_warning)
}

test "an address that has both forms of link is read by the first form alone" {
  tab = open_tab("/?walk=midwinter--end&carol=three_kings")
  expect tab.texts(css("h1")) == ["We Three Kings, as the wren left it"]
  tab.visit("/?walk=midwinter--end&carol=jingle_bells")
  expect tab.is_visible(damage_warning)
}

test "a link's bends may have capitals, and its copy has small letters" {
  expect copy_address(open_tab("/?walk=silent_night-0420A5-end"))
    == "/?walk=silent_night-0420a5-end"
}
