// Shows every cord of the supply, whether it's on the tent or coiled in the bag.
import ./camp
import ./cords { supply }

pub view Bag() {
  <section>
    <h2>"Your {supply} cords"</h2>
    <div class="bag" tabindex="-1">
      for cord in camp.tent.cords.tied { <TiedCord/> }
      for _ in 0..camp.tent.cords.in_bag { <Coil/> }
    </div>
    <p class="tally">
      <b>"{camp.tent.cords.tied.size} in use"</b>
      " + {camp.tent.cords.in_bag} in the bag"
    </p>
  </section>
}

view TiedCord() {
  <svg class="tied" viewBox="0 0 24 24" aria-hidden="true">
    <path d="M6 18 18 6"/>
    <circle cx="6" cy="18" r="1.6"/>
    <circle cx="18" cy="6" r="1.6"/>
  </svg>
}

view Coil() {
  <svg class="coil" viewBox="0 0 24 24" aria-hidden="true">
    <path d="M11 12a1.5 1.5 0 0 1 3 0 3 3 0 0 1-6 0 4.5 4.5 0 0 1 9 0 6 6 0 0 1-12 0 7.5 7.5 0 0 1 15 0v7"/>
  </svg>
}
