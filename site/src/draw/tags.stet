// Where the skein's tags go. Places are in whole units from the middle of the picture, so that it
// can be proved that every tag can be seen.
import ../rules/vector { Vector, at }

pub const radius = 12

// Tags go on a grid this fine, which starts from the top and the bottom of the picture.
const grid = 9

pub data Spot { x: Int, y: Int }

pub fn Spot.position(self) -> Vector { at(F64(@x), F64(@y)) }

// The shape that the yarn fills: all that's within `reach` of the line between the two pegs, which
// are `offset` either side of the middle.
pub data Outline { offset: Size, reach: Size }

// The picture reaches `half_height` up and down, and 36/17 of that to each side.
pub data Tagging { half_height: Int, spots: List<Spot> }

spec fn is_inside(spot: Spot, half_height: Int) -> Bool {
  spot.y.abs() + radius <= half_height and (spot.x.abs() + radius) * 17 <= half_height * 36
}

spec fn is_off(spot: Spot, yarn: Outline) -> Bool {
  square(max(0, spot.x.abs() - yarn.offset)) + square(spot.y) > square(yarn.reach + radius)
}

spec fn are_apart(one: Spot, other: Spot) -> Bool {
  square(one.x - other.x) + square(one.y - other.y) > square(2 * radius)
}

spec fn square(n: Int) -> Int { n * n }

// An anchor is where a tag's string is tied to the yarn, and each gets the nearest spot that's
// free. The picture takes in more until there's room for all.
pub fn place(anchors: [Vector], yarn: Outline) -> Tagging {
  claim result.spots.size == anchors.size

  // Each tag is wholly inside the picture, and covers none of the yarn and no other tag.
  claim every spot in result.spots { is_inside(spot, result.half_height) and is_off(spot, yarn) }
  claim every i, spot in result.spots {
    every earlier in result.spots[..i] { are_apart(spot, earlier) }
  }

  // The picture takes in all of the yarn too.
  claim yarn.reach <= result.half_height
  claim (yarn.offset + yarn.reach) * 17 <= result.half_height * 36

  // There's room for a row of tags above and below. At the ends they go in the corners, so the yarn
  // can have the picture's whole width.
  var rows = max(yarn.reach + radius, (yarn.offset + yarn.reach) * 17 / 36 - radius).ceil_div(grid)
  loop {
    half_height = rows * grid + radius + 1
    if hand_out(anchors, free_spots(rows, yarn)) is some(spots) {
      return Tagging { half_height, spots }
    }

    rows += rows / 10 + 1
  }
}

fn free_spots(rows: Size, yarn: Outline) -> List<Spot> {
  claim every spot in result {
    is_inside(spot, rows * grid + radius + 1) and is_off(spot, yarn)
  }

  columns = rows * 36 / 17 + 1
  var free = List<Spot>()
  for row in -rows..rows + 1 {
    for column in -columns..columns + 1 {
      spot = Spot { x: column * grid, y: row * grid }
      past_peg = max(0, spot.x.abs() - yarn.offset)
      if is_farther(past_peg, spot.y, yarn.reach + radius) { free.push(spot) }
    }
  }

  free
}

// Returns none if there are too few spots.
fn hand_out(anchors: [Vector], spots: List<Spot>) -> List<Spot>? {
  claim if result is some(given) {
    given.size == anchors.size and every i, spot in given {
      spots.has(spot) and every earlier in given[..i] { are_apart(spot, earlier) }
    }
  }

  var free = copy spots, given = List<Spot>()
  for anchor in anchors {
    invariant every spot in free {
      spots.has(spot) and every taken in given { are_apart(spot, taken) }
    }

    nearest =
      copy try free.min_by(it => (it.position() - anchor).length().to_int_clamped(0, 999_999))
    free.retain(it => is_farther(it.x - nearest.x, it.y - nearest.y, 2 * radius))
    given.push(nearest)
  }

  given
}

fn is_farther(across: Int, down: Int, distance: Int) -> Bool {
  across * across + down * down > distance * distance
}
