// Keeps the latest tent, and the album, in the browser.
//
// What's *stored* is what a reload would find, and every save goes by that. What's *unsaved* is
// this tab's latest tent, if there was no room to store it.
import json
import storage
import widgets/toasts
import ./album { Album, save_play_in }
import ./tent_code { is_same_drawing }

const tent_key = "tent"
const album_key = "album"

// The slots do the writing, and show a notice when it fails. They aren't asked what's stored, since
// a slot misses what's saved while the page sleeps, and holds on to a change that it couldn't save.
live tent_slot = storage.slot(tent_key, "")
live album_slot = storage.slot(album_key, Album())

// For a drawing, `in_place_of` is the tent that's still stored instead.
type Unsaved = drawing(code: Text, in_place_of: Text) | play(code: Text)

var unsaved: Unsaved? = none

fn stored_tent() -> Text {
  json.try_decode<Text>(Storage.get(:local, tent_key) else "") else ""
}

pub fn stored_album() -> Album {
  json.try_decode<Album>(Storage.get(:local, album_key) else "") else Album()
}

// The code of your own tent, which is empty if you have none yet.
pub fn latest_tent() -> Text {
  match @unsaved {
    some(:drawing(code, _) | :play(code)) => code
    none => stored_tent()
  }
}

// Saves a tent over whatever is stored.
pub fn save_drawing(code: Str) {
  had_notice = @tent_slot.has_failed or @album_slot.has_failed
  replaced = stored_tent()
  is_saved = save_over(replaced, code)
  @unsaved = if is_saved { none } else { :drawing(code, replaced) }

  // A slot's own notice comes just once until it can save again, and may have been dismissed.
  if not is_saved and had_notice and replaced != "" {
    toasts.show("There's still no room, so that change couldn't be saved.", kind: :warning)
  }
}

// Saves a tent that has only been played with, but never over another tab's drawing.
pub fn save_play(code: Str) {
  if @unsaved is some(:drawing(_, in_place_of)) {
    // By now there may be room for its drawing.
    stored = stored_tent()
    if not is_same_drawing(stored, in_place_of) and not is_same_drawing(stored, code) { return }
    @unsaved = if save_over(stored, code) { none } else { :drawing(code, stored) }
  } else {
    written = @tent_slot.change(it => {
      save_play_in(edit it, code)
      copy it
    })

    @unsaved = if @tent_slot.has_failed { :play(written) } else { none }
  }
}

// Returns false if there's no room. What this replaces goes in the album, since it may be another
// tab's, or outlast this one's Undo. Any write may fail, so nothing leaves one slot until it's safe
// in the other.
fn save_over(replaced: Str, code: Str) -> Bool {
  var album = stored_album()
  if replaced != "" and not is_same_drawing(replaced, code) {
    @album_slot.set(album.with_newest(replaced))
    if @album_slot.has_failed { return false }
  }

  @tent_slot.set(code)
  is_saved = not @tent_slot.has_failed
  if is_saved { album.note_save(replaced, code) }
  @album_slot.set(album)
  is_saved
}
