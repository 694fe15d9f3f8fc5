import test_tabs { css, wait }
import ../helpers { begin_walk }

test "the real synthesizer takes notes, a bell, a pause, muting and a reload" with test_tabs {
  tab = begin_walk()
  wait(2s)
  tab.press("right")
  tab.click("Pause")
  tab.click("Walk on")
  tab.click("Mute")
  wait(2s)
  expect tab.texts(css(".tally p")) == ["1 of 9 lanterns"]
  tab.reload()
  expect tab.is_visible("Walking on the Carol")
}
