fn after_save(codes: List<Text>, replaced: Str, saved: Str) -> List<Text> {
  var album = Album { codes }
  album.note_save(replaced, saved)
  album.codes
}

test after_save {
  [], "", "cat"                      => []  // Nothing was saved before.
  ["cat"], "pod", "pod"              => ["cat"]
  ["cat"], "pod", "heart"            => ["cat", "pod"]
  ["cat", "pod"], "heart", "cat"     => ["pod", "heart"]
  ["cat", "pod"], "cat", "heart"     => ["pod", "cat"]
  ["cat"], "pod-a", "pod-b"          => ["cat"]  // What follows a dash is how the tent stands.
  ["cat-a", "pod"], "cat-b", "heart" => ["pod", "cat-b"]
  ["cat-a"], "pod-a", "cat-b"        => ["pod-a"]
}

test "a full album forgets its oldest drawing for a new one, and none for an Undo" {
  full = List.filled_by(100, i => "{i}")
  expect after_save(full, "saved", "new") == List.filled_by(99, i => "{i + 1}") + ["saved"]
  expect after_save(full, "saved", "99") == List.filled_by(99, i => "{i}") + ["saved"]
}
