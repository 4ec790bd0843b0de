// Keeps the latest tent, and the album, in the browser.
import browser
import json
import storage
import widgets/toasts
import ./album { Album, save_play_in }
import ./tent_code { is_same_drawing }

live saved = storage.slot("tent", "")
live album = storage.slot("album", Album())

// This tab's latest tent, if there was no room to save it, and the one that's still saved instead.
data Unsaved { code: Text, in_place_of: Text }

var unsaved: Unsaved? = none

pub fn saved_code() -> Text { @unsaved?.code else @saved.value }

// The slot misses what's saved while the page sleeps.
pub fn read_again() { @saved.read_again() }

pub fn earlier_codes() -> List<Text> { @album.value.codes }

// What the browser really has. A slot's value also has any change that it failed to save.
fn stored_code() -> Text {
  json.try_decode<Text>(Storage.get(:local, "tent") else "") else ""
}

fn stored_album() -> Album {
  json.try_decode<Album>(Storage.get(:local, "album") else "") else Album()
}

// A slot's own notice comes just once until it can save again, and may have been dismissed.
pub fn save(code: Str) {
  was_failing = @saved.has_failed or @album.has_failed
  try_to_save(code)
  if was_failing and @unsaved is some(waiting) and waiting.in_place_of != "" {
    toasts.show("There's still no room, so that change couldn't be saved.", kind: :warning)
  }
}

// What this replaces goes in the album, since it may be another tab's, or outlast this one's Undo.
// Any write may find no room, so nothing leaves one slot until it's safe in the other.
fn try_to_save(code: Str) {
  replaced = stored_code()
  @unsaved = Unsaved { code, in_place_of: replaced }
  var earlier = stored_album()
  if replaced != "" and not is_same_drawing(replaced, code) {
    @album.set(earlier.with_newest(replaced))
    if @album.has_failed { return }
  }

  @saved.set(code)
  if not @saved.has_failed {
    @unsaved = none
    earlier.note_save(replaced, code)
  }

  @album.set(earlier)
}

pub fn save_play(code: Str) {
  if @unsaved is some(waiting) {
    // By now there may be room, but play never saves over another tab's drawing.
    in_browser = stored_code()
    if is_same_drawing(in_browser, waiting.in_place_of) or is_same_drawing(in_browser, code) {
      try_to_save(code)
    }
  } else {
    @saved.change(it => save_play_in(edit it, code))
  }
}
