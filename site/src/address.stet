// Puts a tent's link in the address bar, or on the clipboard.
import browser
import router
import widgets/toasts

// All of the address before its #, which is never changed, since the page may be served anywhere.
fn page_address() -> Text { window.location.href.cut('#').0 }

// A reload shows the link that's in the address, or else the saved tent.
pub fn set_link(link: Text?) {
  if router.fragment() == (link else "") { return }
  router.replace("#{link else ""}")

  // The router can't drop the # itself without being given a path.
  if link is none {
    window.history.replace_state(window.history.state, "", page_address())
  }
}

// A test's browser always lets the page copy, so a refusal has to be faked here.
pub port Copier {
  write(text: Str) within forever -> copied | refused
}

pub data BrowserCopier {}

pub BrowserCopier is Copier {
  fn write(self, text: Str) -> Copier.write {
    if await Clipboard.write(text) { :copied } else { :refused }
  }
}

pub action copy_link(code: Text) {
  skip if running

  if await Copier.write("{page_address()}#{code}") is :copied {
    toasts.show("A link to this tent is ready to paste.", kind: :success)
  } else {
    set_link(code)
    toasts.show("This browser wouldn't copy the link, so it's in the address bar.")
  }
}
