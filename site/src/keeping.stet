// Keeps a sketch beyond this visit, in the browser or in a link.
import browser
import router
import storage
import widgets/toasts
import ./code { code_of, sketch_from }
import ./sketch { Sketch }

live saved = storage.slot("tent", "")

pub fn saved_sketch() -> Sketch? { sketch_from(@saved.value) }

pub fn save(sketch: Sketch) {
  @saved.set(code_of(sketch))

  // Otherwise a reload would bring back the tent from the link.
  if not router.fragment().is_empty() { router.replace("/") }
}

pub action copy_link(sketch: Sketch) {
  skip if running

  (page, _) = window.location.href.cut('#')
  if await Clipboard.write("{page}#{code_of(sketch)}") {
    toasts.show("A link to this tent is ready to paste.", kind: :success)
  } else {
    router.replace("/#{code_of(sketch)}")
    toasts.show("This browser wouldn't copy the link, so it's in the address bar.")
  }
}
