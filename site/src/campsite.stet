// The clearing in which the tent stands, between two trees and under their boughs.
import ./vector { Vector }

pub const width = 960.0
pub const height = 600.0
pub const ground = 520.0

// The middles of the trunks and the boughs, where cords can be tied.
pub const left_tree = 22.0
pub const right_tree = 938.0
pub const bough = 34.0

// Poles can't be drawn this near the trees, which leaves room for a cord.
const margin = 48.0

// The nearest place to `point` where a pole can be drawn.
pub fn confine(point: Vector) -> Vector {
  Vector(
    point.x.clamp(left_tree + margin, right_tree - margin),
    point.y.clamp(bough + margin, ground),
  )
}

// Whether a pole can swing to `point`.
pub fn is_in_clearing(point: Vector) -> Bool {
  left_tree <= point.x <= right_tree and bough <= point.y <= ground
}

// How far a point in the clearing is from the ground or the nearest tree.
pub fn room_around(point: Vector) -> F64 {
  min(min(point.x - left_tree, right_tree - point.x), min(point.y - bough, ground - point.y))
}

pub fn height_of(point: Vector) -> F64 { ground - point.y }

pub fn ground_below(point: Vector) -> Vector { Vector(point.x, ground) }
