// The joints of one pole, which are numbered from `start` up to `end`. When that pole goes, the
// later poles' joints move down to take their numbers.
pub data Run { start: Int, end: Int } where 0 <= start <= end

pub fn Run.has(self, joint: Int) -> Bool { @start <= joint < @end }

// What's left of a list that has an item for each joint.
pub fn Run.cut_from<T: Copy>(self, items: [T]) -> List<T> { items[..@start] + items[@end..] }

// The number that another pole's joint has once these have gone.
pub fn Run.renumber(self, joint: Int) -> Int {
  if joint < @start { joint } else { joint - (@end - @start) }
}
