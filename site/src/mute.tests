// Muting, by M and by its button.
import test_tabs { open_tab, role, wait }
import ./audio/speakers { Speakers }
import ./helpers { SilentSpeakers, begin_walk, is_on_last_screen, open_draft, song_button }
import ./rules/samples { wordy }

with test_tabs, Speakers = SilentSpeakers {}

test "wherever there's a Mute button outside the editor, each press of M does its job and no other" {
  set_time_limit(120s)
  tab = open_draft(wordy())
  tab.visit("/?walk={samples.wenceslas_link}")
  tab.set_frame_rate(4)
  (buttons, dialogs) = each<(List<Text>, Int)>(
    ([], 0),
    (["Sing it"], 0),
    (["Sing it", "Edit"], 1),
    (["Walk this carol"], 0),
    (["Walk this carol", "Pause"], 1),
    (["Walk this carol", "Pause", "Walk on"], 0),
  )
  for button in buttons { tab.click(button) }
  for is_muted in [true, false] {
    tab.press("ctrl+m")
    tab.key_down("m")
    tab.key_repeat("m")
    tab.key_up("m")
    expect Speakers.mix.calls.last()?.args.is_muted == is_muted
    expect tab.is_visible("Unmute") == is_muted and tab.count(role(:dialog)) == dialogs
  }
}

test "whenever the choir is singing, M mutes it, and a held M mutes it once" {
  set_time_limit(120s)
  tab = open_tab(each("/", "/?carol=three_kings"))
  tab.set_frame_rate(4)
  tab.click(if tab.address() == "/" { song_button("Kings") } else { "Sing it" })

  // This goes on through the end of a walk, and into its singing back.
  for _ in 0..5 {
    wait(10s)
    for is_muted in [true, false] {
      tab.key_down("m")
      tab.key_repeat("m")
      tab.key_up("m")
      expect Speakers.mix.calls.last()?.args.is_muted == is_muted
    }
  }

  expect is_on_last_screen(tab)
}

test "a walk goes on from its pause as M left it there, muted or not" {
  tab = begin_walk()
  wait(500ms)
  tab.press("p")
  presses = each(1, 2)
  for _ in 0..presses { tab.press("m") }
  tab.click("Walk on")
  expect Speakers.mix.calls.last()?.args.is_muted == (presses == 1)
  expect tab.is_visible(if presses == 1 { "Unmute" } else { "Mute" })
}

test "M does nothing on the first screen" {
  tab = open_tab("/")
  tab.press("m")
  tab.click(song_button("Silent Night"))
  expect Speakers.mix.calls.last()?.args.is_muted == false and tab.is_visible("Mute")
}

test "muting before the first sound is passed on once the speakers are awake" {
  tab = open_tab("/?carol=midwinter&bends=007")
  tab.click("Mute")
  mixes = Speakers.mix.calls.size
  tab.click("Sing it")
  expect Speakers.wake.calls.size == 1
  expect Speakers.mix.calls[mixes..].map(call => call.args.is_muted) == [true]
}
