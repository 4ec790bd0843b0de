// Shows the tent that the address leads to: a friend's if it has a link, and otherwise your own.
import browser
import router
import widgets/toasts
import ./camp
import ./tent_code { tent_from }

// This hears each Back, Forward or pasted link, even if the address is the same as before. It
// doesn't hear an address that the page writes itself, which is only there to be copied.
task follow_address {
  loop {
    open_address()
    await Window.wait_for(["popstate"])
  }
}

// Back from another site may wake the page just as it was left, without loading it. A page that's
// loaded is also shown, and by then its tent may have swung away from the one in the address.
task follow_return {
  window.on_pageshow(event => if event.persisted { open_address() })
  await until false
}

fn open_address() {
  link = router.fragment()
  if tent_from(link) is some(friends) { return camp.visit(friends, :friend(link)) }
  if not link.is_empty() {
    toasts.show("That link is damaged, so its tent can't be pitched.", kind: :warning)
  }

  camp.visit(camp.own_tent(), :you)
}
