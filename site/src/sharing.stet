// The page's address holds a finished carol, so that it outlasts a reload and can be sent on.
import browser
import router
import widgets/toasts
import ./rules/keepsake { Keepsake }
import ./rules/link

pub fn from_address() -> Keepsake? {
  name = try router.query("carol")
  link.read(name, router.query("bends") else "")
}

pub fn warn_if_damaged() {
  if router.query("carol") is not none and from_address() is none {
    toasts.show("That link is damaged, so its carol can't be sung.", kind: :warning)
  }
}

pub fn put_in_address(keepsake: Keepsake) {
  router.replace("?carol={keepsake.song.name}&bends={link.write_bends(keepsake.bends)}")
}

// The carol stays in the tab's history, where Back finds it.
pub fn leave_carol() {
  if router.query("carol") is not none { router.push("?") }
}

pub action copy_link() {
  skip if running

  if await Clipboard.write(window.location.href) {
    toasts.show("Copied. Whoever opens the link can hear your carol.", kind: :success)
  } else {
    toasts.show("This browser wouldn't copy it. The link is in the address bar.", kind: :warning)
  }
}
