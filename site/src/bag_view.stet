// Shows every cord of the supply, whether it's on the tent or coiled in the bag.
import icons { Icon }
import ./camp
import ./cords { supply }
import ./pointer

pub view Bag() {
  <section>
    <h2>"Your {supply} cords"</h2>
    <div class="bag" tabindex="-1">
      for cord in camp.tent.cords.tied { <TiedCord id={cord.id}/> }
      for _ in 0..camp.tent.cords.in_bag { <Coil/> }
    </div>
    <p class="tally">
      <b>"{camp.tent.cords.tied.size} in use"</b>
      " + {camp.tent.cords.in_bag} in the bag"
    </p>
  </section>
}

// This button is how to snip a cord from the keyboard, or one that's hard to pick out of a tangle.
view TiedCord(id: Int) {
  <button
    class="plain tied"
    aria-label="Snip cord {id}"
    on.click={camp.snip(id)}
    on.pointerenter={pointer.aim_at(id)}
    on.pointerleave={pointer.aim_at(none)}
    on.focus={pointer.aim_at(id)}
    on.blur={pointer.aim_at(none)}
  >
    <Icon name={icons.scissors}/>
  </button>
}

view Coil() {
  <svg class="coil" viewBox="0 0 24 24" aria-hidden="true">
    <path d="M11 12a1.5 1.5 0 0 1 3 0 3 3 0 0 1-6 0 4.5 4.5 0 0 1 9 0 6 6 0 0 1-12 0 7.5 7.5 0 0 1 15 0v7"/>
  </svg>
}
