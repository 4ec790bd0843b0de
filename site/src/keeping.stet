// Keeps a tent beyond this visit, in the browser or in a link.
import browser
import router
import storage
import widgets/toasts
import ./album { Album, save_play_in }

live saved = storage.slot("tent", "")
live album = storage.slot("album", Album())

pub fn saved_code() -> Text { @saved.value }

// The slot misses what's saved while the page sleeps.
pub fn read_again() { @saved.read_again() }

pub fn earlier_codes() -> List<Text> { @album.value.codes }

// What this replaces goes in the album, since it may be another tab's, or outlast this one's Undo.
pub fn save(code: Str) {
  replaced = @saved.change(it => replace(edit it, code))
  @album.change(it => it.note_save(replaced, code))
}

pub fn save_play(code: Str) {
  // If there was no room for this drawing, the browser still has the one before. That has to be
  // safe in the album first.
  if @album.has_failed {
    @album.change(_ => {})
  }

  if @album.has_failed and @saved.has_failed { return }
  @saved.change(it => save_play_in(edit it, code))
}

// All of the address before its #, which is never changed, since the page may be served anywhere.
fn page_address() -> Text { window.location.href.cut('#').0 }

// A reload shows the link that's in the address, or else the saved tent.
pub fn set_address(link: Text?) {
  if router.fragment() == (link else "") { return }
  router.replace("#{link else ""}")

  // The router can't drop the # itself without being given a path.
  if link is none {
    window.history.replace_state(window.history.state, "", page_address())
  }
}

// A test's browser always lets the page copy, so a refusal has to be faked here.
pub port Copier {
  write(text: Str) within forever -> copied | refused
}

pub data BrowserCopier {}

pub BrowserCopier is Copier {
  fn write(self, text: Str) -> Copier.write {
    if await Clipboard.write(text) { :copied } else { :refused }
  }
}

pub action copy_link(code: Text) {
  skip if running

  if await Copier.write("{page_address()}#{code}") is :copied {
    toasts.show("A link to this tent is ready to paste.", kind: :success)
  } else {
    set_address(code)
    toasts.show("This browser wouldn't copy the link, so it's in the address bar.")
  }
}
