import test_tabs { css, open_tab, role, wait }
import ./audio/speakers { Speakers }
import ./helpers { SilentSpeakers, open_draft, shown_draft }
import ./listening { Sample, sheet_notes }
import ./rules/samples { wenceslas }

with test_tabs, Speakers = SilentSpeakers {}

test "walking a link leaves my draft alone, and Edit asks before it replaces it" {
  set_time_limit(120s)
  tab = open_tab("/")
  tab.click("Write a carol")
  tab.type("Line 1 tune", "H4  G4")
  (mine, stored) = (shown_draft(tab), tab.stored(:local, "draft"))
  tab.visit(Sample.wenceslas.link())
  tab.set_frame_rate(4)
  tab.click("Walk this carol")
  wait(16s)
  tab.click("Edit")
  expect tab.is_visible("Replace your draft with this carol?")
  expect tab.stored(:local, "draft") == stored

  answer = each("Replace my draft", "Keep my draft", "escape")
  if answer == "escape" { tab.press("escape") } else { tab.click(answer) }
  expect (tab.count(css(".editor")) == 1) == (answer == "Replace my draft")
  tab.click("All carols")
  tab.reload()
  tab.click("Write a carol")
  expect shown_draft(tab) == if answer == "Replace my draft" { wenceslas } else { mine }
}

test "Edit doesn't ask when no draft would be lost, and shows the carol unbent and silent" {
  var spaced = wenceslas
  spaced.lines[0].tune = wenceslas.lines[0].tune.replace(" ", "  ")
  (before, after) = each((example, wenceslas), (spaced, spaced))
  written = sheet_notes(open_draft(wenceslas), Sample.wenceslas, :tenor)
  tab = open_draft(before)
  tab.visit(Sample.wenceslas.link())
  expect sheet_notes(tab, Sample.wenceslas, :tenor) != written
  tab.click("Sing it")
  wait(1s)
  tab.click("Edit")
  expect tab.count(role(:dialog)) == 0 and shown_draft(tab) == after
  expect sheet_notes(tab, Sample.wenceslas, :tenor) == written and tab.is_visible("Sing it")
  tab.back()
  expect tab.texts(css("h1")) == ["Wenceslas, as the wren left it"]
}

test "the page's own carols have no Edit" {
  expect not open_tab("/?walk=silent_night-0420a5-end").is_visible("Edit")
}
