// The quilt is sewn around the town, a square at a time, in ring after ring.
import shading { Vec2, vec2 }
import ./map

pub const square_size = 5

const columns = map.width / square_size
const rows = map.height / square_size

fn ring_size(ring: Int) -> Int { 2 * (columns + rows) + 4 + 8 * ring }

// A square's ring, and how far around that ring it is.
fn locate(square: Int) -> (Int, Int) {
  var ring = 0, along = square
  while along >= ring_size(ring) {
    along -= ring_size(ring)
    ring += 1
  }

  (ring, along)
}

// Each ring runs clockwise from its top left corner.
pub fn center(square: Int) -> Vec2 {
  (ring, along) = locate(square)
  (wide, tall) = (columns + 2 * ring + 1, rows + 2 * ring + 1)
  column = along.clamp(0, wide) - (along - wide - tall).clamp(0, wide)
  row = (along - wide).clamp(0, tall) - (along - 2 * wide - tall).clamp(0, tall)
  (vec2(F32(column - ring), F32(row - ring)) - 0.5) * square_size
}

// How far a quilt of this many squares reaches beyond the town, counting the ring that's being
// sewn.
pub fn reach(square_count: Int) -> F32 { F32((locate(square_count).0 + 1) * square_size) }

test "three rings of squares cover the border of the town exactly once" {
  count = 94 * 58 - 88 * 52
  centers = List.filled_by(count, square => center(square))
  expect Set.of(centers.map(at => (at.x.to_int_clamped(), at.y.to_int_clamped()))).size == count
  expect centers.all(at => -15 < at.x < 455 and -15 < at.y < 275)
  expect not centers.any(at => 0 < at.x < 440 and 0 < at.y < 260)
  expect reach(count - 1) == 15 and reach(count) == 20
}
