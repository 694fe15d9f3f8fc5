// The page's address holds a finished carol, so that it outlasts a reload and can be sent on.
import browser
import router
import widgets/toasts
import ./rules/keepsake { Keepsake }
import ./rules/link

pub fn from_address() -> Keepsake? {
  // The first links had this form, and are still out there. A new one mustn't begin as they do,
  // since they open with any number of their bends.
  if router.query("carol") is some(name) {
    return link.read_earlier(name, router.query("bends") else "")
  }

  link.read_whole(try router.query("walk"))
}

fn is_at_link() -> Bool {
  router.query("walk") is not none or router.query("carol") is not none
}

fn query_for(keepsake: Keepsake) -> Href { "?walk={link.write(keepsake)}" }

pub fn warn_if_damaged() {
  if is_at_link() and from_address() is none {
    toasts.show("That link is damaged, so its carol can't be sung.", kind: :warning)
  }
}

pub fn put_in_address(keepsake: Keepsake) { router.replace(query_for(keepsake)) }

// The carol stays in the tab's history, where Back finds it.
pub fn leave_carol() {
  if is_at_link() { router.push("?") }
}

pub action copy_link(keepsake: Keepsake) {
  skip if running

  // The address may be a link of the first form, so this makes a new one.
  if await Clipboard.write("{window.location.href.cut('?').0}{query_for(keepsake)}") {
    toasts.show("Copied. Whoever opens the link can hear your carol.", kind: :success)
  } else {
    toasts.show("This browser wouldn't copy it. The link is in the address bar.", kind: :warning)
  }
}
