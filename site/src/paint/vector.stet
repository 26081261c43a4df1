import ../rules/grid { Point }

// A place in the picture, in steps of the floor's grid.
pub data Vector { x: F64 = 0.0, y: F64 = 0.0 }
pub Vector is vector

pub fn at(x: F64, y: F64) -> Vector { Vector { x, y } }
pub fn spot(point: Point) -> Vector { at(F64(point.x), F64(point.y)) }

pub fn Vector.length(self) -> F64 { @x.hypot(@y) }
pub fn Vector.toward(self, other: Vector, share: F64) -> Vector { self + (other - self) * share }

// A rectangle of the picture, which may be as thin as a line or as small as a point.
pub data Patch { corner: Vector, size: Vector = Vector {} }

pub fn Patch.middle(self) -> Vector { @corner + @size / 2.0 }

// Whether a place is on the patch, or within this many steps of it.
pub fn Patch.has(self, place: Vector, within: F64 = 0.0) -> Bool {
  offset = place - @corner
  (offset - at(offset.x.clamp(0.0, @size.x), offset.y.clamp(0.0, @size.y))).length() <= within
}

// A path round a rectangle, which ends where it began.
pub fn outline(corner: Vector, size: Vector) -> List<Vector> {
  [corner, corner + at(size.x, 0.0), corner + size, corner + at(0.0, size.y), corner]
}

// How far a value has come from `start` to `end`, from 0 to 1.
pub fn progress(value: F64, start: F64, end: F64) -> F64 {
  ((value - start) / (end - start)).clamp(0.0, 1.0)
}

// The place that's this many steps along a path.
pub fn along(path: [Point], steps: F64) -> Vector {
  i = steps.to_int_clamped(low: 0, high: path.size - 2)
  spot(path[i]).toward(spot(path[i + 1]), steps - F64(i))
}

expect along([Point(0, 0), Point(1, 0), Point(2, 1)], 1.5) == at(1.5, 0.5)
expect along([Point(0, 0), Point(1, 0), Point(2, 1)], 2.0) == at(2.0, 1.0)
