// The drawings that the saved one has replaced.
import json { Json }

pub const album_size = 100

// The oldest comes first.
pub type Album { pub readonly codes: List<Text> = [] }
pub Album is Json

pub fn Album.new() -> Album { Album {} }

// Notes that `saved` has been saved in place of `replaced`, which is empty the first time.
pub fn Album.note_save(edit self, replaced: Str, saved: Str) {
  // What was saved over is the first thing that Undo finds.
  claim if replaced != "" and replaced != saved { @codes.last() == replaced }

  // No other drawing is forgotten until the album is full.
  claim @codes.size <= album_size
  claim every code in old @codes {
    code == saved or @codes.has(code) or @codes.size == album_size
  }

  if replaced != "" {
    @codes.retain(code => code != replaced)
    @codes.push(replaced)
  }

  @codes.retain(code => code != saved)
  if @codes.size > album_size { @codes.remove_range(0, @codes.size - album_size) }
}
