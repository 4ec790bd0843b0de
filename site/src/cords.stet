// The camper's supply of cords. Each is either tied to the tent or in the bag.
import ./anchors { is_in_doorway }
import ./cord { Anchor, Cord }
import ./fabric { Door }
import ./run { Run }

pub const supply = 24

// A cord that's being hauled in loses its spare length at this rate, per second.
const haul_rate = 9.0

pub type Cords {
  pub readonly tied: List<Cord>,
  pub readonly in_bag: Int,
  pub readonly next_id: Int = 1,
}
  // Cords in use and cords in the bag always add up to the starting supply.
  claim @tied.size + @in_bag == supply
  // Nobody takes a cord from an empty bag.
  claim @in_bag >= 0
  // No two cords share an id, so a snip can't cut the wrong one.
  claim every i, a in @tied {
    every j, b in @tied { i == j or a.id != b.id }
  }
  claim every cord in @tied { cord.id < @next_id }

pub fn Cords.new() -> Cords {
  claim result.tied.is_empty()

  Cords { tied: [], in_bag: supply }
}

// Returns none unless there are enough cords for these, and their ids go up.
pub fn Cords.with_tied(tied: [Cord]) -> Cords? {
  claim if result is some(cords) { identical(cords.tied, tied) }

  var cords = Cords()
  for cord in tied {
    if cords.in_bag == 0 or cord.id < cords.next_id { return none }
    cords.next_id = cord.id
    cords.tie(cord.joint, cord.anchor, cord.length, cord.final_length)
  }

  cords
}

pub fn Cords.tie(edit self, joint: Int, anchor: Anchor, length: F64, final_length: F64) {
  proved require @in_bag > 0 and anchor != :joint(joint)
  claim @in_bag == old @in_bag - 1

  // The new cord is the one that was asked for, and the older ones are as they were.
  claim identical(
    @tied,
    old @tied + [Cord { id: old @next_id, joint, anchor, length, final_length }],
  )

  @tied.push(Cord { id: @next_id, joint, anchor, length, final_length })
  @in_bag -= 1
  @next_id += 1
}

// Puts a cord back in the bag, and returns it. Nothing happens if it isn't tied on.
pub fn Cords.snip(edit self, id: Int) -> Cord? {
  claim (result is none) == not (old @tied).any(cord => cord.id == id)
  claim if result is some(cord) { cord.id == id and @in_bag == old @in_bag + 1 }

  // Every other cord stays on.
  claim every cord in old @tied { cord.id == id or @tied.any(kept => identical(kept, cord)) }
  claim if result is none { identical(self, old self) }

  // The id is never given out again, so a late second click on it cuts nothing.
  claim @next_id == old @next_id and not @tied.any(cord => cord.id == id)

  position = try @tied.find_where(cord => cord.id == id)
  @in_bag += 1
  @tied.remove(position)
}

// The cords that were tied to a pole go back in the bag. So does any that's staked in the doorway,
// since the door may have moved.
pub fn Cords.without_pole(self, gone: Run, door: Door?) -> Cords {
  claim result.next_id == @next_id
  claim every cord in result.tied { not is_in_doorway(cord.anchor, door) }

  kept = @tied.filter(cord => not cord.is_tied_to(gone) and not is_in_doorway(cord.anchor, door))
  tied = kept.map(cord => cord.renumbered(gone))
  Cords { tied, in_bag: supply - tied.size, next_id: @next_id }
}

pub fn Cords.haul_in(edit self, seconds: F64) {
  claim @in_bag == old @in_bag and @next_id == old @next_id
  claim @keeps_ties_of(old self)

  for edit cord in @tied {
    cord.length -= (cord.length - cord.final_length) * haul_rate * seconds
  }
}

// Whether every cord that was on earlier is still on, between the same two places.
pub spec fn Cords.keeps_ties_of(self, earlier: Cords) -> Bool {
  earlier.tied.size <= @tied.size and every i, cord in earlier.tied { @tied[i].is_tied_like(cord) }
}
