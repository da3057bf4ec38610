import random
import ./helpers { at }
import ./plain
import ./samples

test "the edges of a change catch the pixels that just one of its shapes does" (seed: u32) {
  var rng = random.new(seed)
  chart = samples.chart(edit rng, 60)
  before = samples.new_shape(edit rng, chart)
  after = if rng.chance(0.5) {
    samples.dragged(edit rng, chart, before)
  } else {
    samples.new_shape(edit rng, chart)
  }

  edges = difference(before, after)
  for record in 0..60 {
    point = chart.position(record) else continue
    votes = edges.count(edge => edge.catches(finite(point.x), finite(point.y)))
    expect (votes % 2 == 1) == (plain.contains(before, point) != plain.contains(after, point))
  }

  ends = edges.flat_map(edge => [edge.min_y, edge.max_y])
  expect ends.all(y => ends.count(other => other == y) % 2 == 0)
}

test "adding a point to a long lasso leaves three edges to test" {
  points = List.filled_by(500, i => at(F64(i).cos(), F64(i).sin()))
  expect difference(:lasso(points[..499].list()), :lasso(points)).size == 3
}

test "moving a long lasso's first point leaves four edges to test, as moving its last does" {
  size = each(500, 5000, 50_000)
  points = samples.wavy_loop(size)
  var moved = copy points
  moved[each(0, size - 1)].x += 1.0
  expect difference(:lasso(points), :lasso(moved)).size == 4
}

type Edit = move | insert | remove

test "changing a few of a lasso's points leaves a few edges, wherever they are" (seed: u32) {
  var rng = random.new(seed)

  // With so few heights, sides often become level or stop being so, and a level side has no edge.
  before = List.filled_by(300, _ => at(rng.float(), F64(rng.below(4))))
  var after = copy before
  for edits in 1..=4 {
    place = [0, 1, after.size - 1, rng.below(after.size)][rng.below(4)]
    point = at(rng.float(), F64(rng.below(4)))
    match Edit.all[rng.below(3)] {
      :move => after[place] = point
      :insert => after.insert(place, point)
      :remove => _ = after.remove(place)
    }

    // Sides that are between two nearby changes may be left in.
    edges = difference(:lasso(before), :lasso(after))
    expect edges.size <= if edits == 1 { 4 } else { 8 * edits }
  }
}

test "moving one point leaves few edges even if the lasso keeps going over the same sides" (
  seed: u32,
) {
  var rng = random.new(seed)
  width = rng.between(2, 4)
  before = List.filled_by(1000, _ => at(F64(rng.below(width)), F64(rng.below(width))))
  var after = copy before
  after[[0, 999, rng.below(1000)][rng.below(3)]].y += F64(rng.between(-1, 1))
  expect difference(:lasso(before), :lasso(after)).size <= 4
}

test "the sides of a box that didn't move leave nothing to test" {
  edges = difference(:box(at(1.0, 1.0), at(7.0, 7.0)), :box(at(1.0, 1.0), at(8.0, 8.0)))
  expect edges.all(edge => edge.x > 7.0 or edge.min_y > 7.0)
}

type Spot = (i8, i8)

// Whether a loop goes around a spot an odd number of times, or none if the spot is on it. This uses
// whole numbers and a ray that goes up, so it has no formula in common with the package.
fn is_circled(path: [Spot], spot: Spot) -> Bool? {
  var is_inside = false
  for number, from in path {
    to = path[(number + 1) % path.size]
    (ax, ay) = (Int(from.0) - spot.0, Int(from.1) - spot.1)
    (bx, by) = (Int(to.0) - spot.0, Int(to.1) - spot.1)
    turn = ax * by - ay * bx
    if turn == 0 and ax * bx + ay * by <= 0 { return none }
    if (ax > 0) != (bx > 0) and (turn > 0) == (ax > 0) { is_inside = not is_inside }
  }

  is_inside
}

test "a lasso of any size catches what it goes around" (path: List<Spot>, spots: List<Spot>) {
  // Each axis has its own unit, from the smallest float up to the largest that's in range.
  powers = [-1074, -800, -540, -480, -3, 0, 480, 491]
  (wide, high) = (1.0.ldexp(each(powers)), 1.0.ldexp(each(powers)))
  edges = difference(none, :lasso(path.map(((x, y)) => at(wide * F64(x), high * F64(y)))))
  for (x, y) in spots {
    is_inside = is_circled(path, (x, y)) else continue
    expect (edges.count(edge => edge.catches(wide * F64(x), high * F64(y))) % 2 == 1) == is_inside
  }
}
