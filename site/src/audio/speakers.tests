import test_tabs { css, open_tab, wait }
import ../helpers { begin_walk }
import ../rules/samples

test "the real synthesizer takes notes, a bell, a pause, muting and a reload" with test_tabs {
  tab = begin_walk()
  wait(2s)
  tab.press("right")
  tab.click("Pause")
  tab.click("Walk on")
  tab.click("Mute")
  wait(2s)
  expect tab.texts(css(".tally p")) == ["1 of 9 lanterns"]
  tab.reload()
  expect tab.is_visible("Walking on the Carol")
}

test "nothing that's clicked or pressed at random breaks the page" with test_tabs {
  set_time_limit(120s)
  tab = open_tab(each("/", "/?carol=midwinter&bends=042", "/?walk={samples.wenceslas_link}"))
  tab.set_frame_rate(4)
  tab.run_random_steps(25)
}
