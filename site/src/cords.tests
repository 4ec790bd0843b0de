type Id = Int where 0 <= it <= 6
type Step = tie | snip(Id)

test "the cords agree with a plain list of their ids" (steps: List<Step>) {
  var cords = Cords(), ids = List<Int>(), ever_tied = 0
  for step in steps {
    match step {
      :tie => if cords.in_bag > 0 {
        cords.tie(0, :joint(1), 20.0, 10.0)
        ever_tied += 1
        ids.push(ever_tied)
      }
      :snip(id) => {
        expect (cords.snip(id) is not none) == ids.has(id)
        ids.retain(other => other != id)
      }
    }

    expect cords.tied.map(cord => cord.id) == ids
    expect cords.in_bag == 24 - ids.size
  }
}

test "a cord is hauled in to its final length within a second, and no further" {
  var cords = Cords()
  cords.tie(0, :joint(1), 300.0, 100.0)
  for _ in 0..120 { cords.haul_in(1.0 / 120.0) }
  expect 100.0 <= cords.tied[0].length < 100.1
}
