// Whose tent is showing, which decides whether a change to it is saved, and what's in the address.
import ./address
import ./keeping
import ./tent { Tent }
import ./tent_code { tent_code_of }

pub type Owner = you | friend(link: Text)

pub type Change =
  | edited    // Its drawing or its color has changed.
  | replaced  // Another drawing has taken its place.
  | played    // Its cords or its shape have changed.
  | settled   // It has come to rest after play.

pub var owner = Owner.you

// The links whose tents you've edited. That makes them yours, along with the steps that you had
// already taken on them.
var adopted = Set<Text>()

// Saves a tent that has just changed, unless it's still a friend's.
pub fn keep(tent: Tent, change: Change) {
  is_play = change is :played | :settled
  if @owner is :friend(link) {
    if is_play { return }
    if change == :edited { @adopted.add(link) }
  }

  @owner = :you
  code = tent_code_of(tent)
  if is_play { keeping.save_play(code) } else { keeping.save_drawing(code) }

  // Nobody asked a tent to settle, and the address may have a link that's waiting to be copied.
  if change != :settled { address.set_link(none) }
}

// For a tent that the address has led to. A link's is a friend's again, even if you had adopted it.
pub fn arrive_at(new_owner: Owner) {
  if new_owner is :friend(link) { _ = @adopted.swap_remove(link) }
  @owner = new_owner
}

// For a tent that Undo or Redo has brought back. `is_same_sketch` compares it with the one it
// follows.
pub fn return_to(tent: Tent, earlier_owner: Owner, is_same_sketch: Bool) {
  if earlier_owner is :friend(link) and not @adopted.has(link) {
    @owner = earlier_owner
    address.set_link(link)
  } else {
    keep(tent, if is_same_sketch and @owner == :you { :played } else { :replaced })
  }
}
