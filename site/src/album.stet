// The drawings that the saved one has replaced, each as it was last saved.
import json { Json }
import ./tent_code { drawing_in }

pub const album_size = 100

// The oldest comes first.
pub type Album { pub readonly codes: List<Text> = [] }
pub Album is Json

pub fn Album.new() -> Album { Album {} }

// Holds a drawing while it's being saved over. Even a full album drops nothing for it yet, since
// that save may fail.
pub fn Album.with_newest(self, code: Str) -> Album { Album { codes: @codes + [code] } }

// Notes that `saved` has been saved in place of `replaced`, which is empty the first time.
pub fn Album.note_save(edit self, replaced: Str, saved: Str) {
  // What was saved over is the first thing that Undo finds.
  claim if replaced != "" and drawing_in(replaced) != drawing_in(saved) {
    @codes.last() == replaced
  }

  // A drawing takes no more places for having been played with.
  claim if drawing_in(replaced) == drawing_in(saved) { @codes.size <= (old @codes).size }

  // No other drawing is forgotten until the album is full.
  claim @codes.size <= album_size
  claim every code in old @codes {
    drawing_in(code) == drawing_in(saved)
      or (drawing_in(code) == drawing_in(replaced) and @codes.has(replaced))
      or @codes.has(code)
      or @codes.size == album_size
  }

  @codes.retain(code => drawing_in(code) != drawing_in(saved))
  if replaced != "" and drawing_in(replaced) != drawing_in(saved) {
    @codes.retain(code => drawing_in(code) != drawing_in(replaced))
    @codes.push(replaced)
  }

  if @codes.size > album_size { @codes.remove_range(0, @codes.size - album_size) }
}

// Saves a tent that has only been played with, unless another tab has saved a different drawing.
pub fn save_play_in(edit saved: Text, played: Str) {
  claim if old saved == "" or drawing_in(old saved) == drawing_in(played) { saved == played }

  // No drawing is lost, so the album needn't be told.
  claim old saved == "" or drawing_in(saved) == drawing_in(old saved)
  claim saved == played or saved == old saved

  if saved == "" or drawing_in(saved) == drawing_in(played) { saved = played }
}
