// The page's address holds a finished carol, so that it outlasts a reload and can be sent on.
import browser
import router
import widgets/toasts
import ./rules/keepsake { Keepsake }
import ./rules/link

fn query() -> link.Query {
  link.Query {
    walk: router.query("walk"),
    carol: router.query("carol"),
    bends: router.query("bends"),
  }
}

pub fn from_address() -> Keepsake? { link.read(query()) }

fn href_for(keepsake: Keepsake) -> Href { "?walk={link.write(keepsake)}" }

pub fn warn_if_damaged() {
  if query().is_link() and from_address() is none {
    toasts.show("That link is damaged, so its carol can't be sung.", kind: :warning)
  }
}

pub fn put_in_address(keepsake: Keepsake) { router.replace(href_for(keepsake)) }

// The carol stays in the tab's history, where Back finds it.
pub fn leave_carol() {
  if query().is_link() { router.push("?") }
}

pub action copy_link(keepsake: Keepsake) {
  skip if running

  // The address may be a link of the first form, so this makes a new one.
  if await Clipboard.write("{window.location.href.cut('?').0}{href_for(keepsake)}") {
    toasts.show("Copied. Whoever opens the link can hear your carol.", kind: :success)
  } else {
    toasts.show("This browser wouldn't copy it. The link is in the address bar.", kind: :warning)
  }
}
