// The terms and lemmas for proving that edges catch what their shapes do.

part of edge

spec fn is_finite(pixel: Point) -> Bool { pixel.x.is_finite() and pixel.y.is_finite() }

spec fn catches_of(edges: [Edge], pixel: Point) -> Int {
  edges.count(each_edge => each_edge.catches(pixel.x, pixel.y))
}

spec fn disagree(a: [Edge], b: [Edge], pixel: Point) -> Bool {
  catch_together(a, pixel) != catch_together(b, pixel)
}

proof fn equal_edges(a: Edge, b: Edge, pixel: Point) {
  require a == b
  claim a.catches(pixel.x, pixel.y) == b.catches(pixel.x, pixel.y)
}

proof fn equal_lists(a: [Edge], b: [Edge], pixel: Point) {
  require a == b
  claim catches_of(a, pixel) == catches_of(b, pixel)

  if a.size > 0 {
    equal_edges(a[a.size - 1], b[b.size - 1], pixel)
    equal_lists(a[..a.size - 1], b[..b.size - 1], pixel)
  }
}

proof fn shared_ends_cancel(a: [Edge], b: [Edge], head: Int, tail: Int, pixel: Point) {
  require head >= 0, tail >= 0, head + tail <= min(a.size, b.size)
  require a[..head] == b[..head], a[a.size - tail..] == b[b.size - tail..]
  claim catches_of(a[head..a.size - tail] + b[head..b.size - tail], pixel) % 2
    == (catches_of(a, pixel) + catches_of(b, pixel)) % 2

  equal_lists(a[..head], b[..head], pixel)
  equal_lists(a[a.size - tail..], b[b.size - tail..], pixel)
}

// A box catches the pixels that an odd number of its corners are past.
spec fn is_past(corner: Point, pixel: Point) -> Bool { pixel.x < corner.x and pixel.y >= corner.y }

spec fn corners_past(ends: [Point], pixel: Point) -> Int { ends.count(end => is_past(end, pixel)) }

proof fn upright_catches(x: F64, min_y: F64, max_y: F64, pixel: Point) {
  claim if is_finite(pixel) {
    Edge.upright(x, min_y, max_y).catches(pixel.x, pixel.y)
      == (pixel.x < x and min_y <= pixel.y < max_y)
  }
}

// Each upright line has an even number of the corners.
spec fn are_paired(ends: [Point]) -> Bool {
  ends.size % 2 == 0
    and (every end in ends { not end.x.is_nan() and not end.y.is_nan() })
    and every x: F64 { ends.count(end => end.x <= x) % 2 == 0 }
}

spec fn are_in_order(ends: [Point]) -> Bool {
  every later in 0..ends.size {
    every earlier in 0..later {
      ends[earlier].x < ends[later].x
        or (ends[earlier].x == ends[later].x and ends[earlier].y <= ends[later].y)
    }
  }
}

proof fn sorted_into_pairs(given: [Point], ends: [Point], pair: Int) {
  require are_paired(given),
    is_permutation(ends, given),
    are_in_order(ends),
    0 <= 2 * pair + 1 < ends.size

  spec first = ends[2 * pair]
  claim first.x == ends[2 * pair + 1].x and first.y <= ends[2 * pair + 1].y

  if first.x < ends[2 * pair + 1].x {
    prove ends[..2 * pair + 1].count(end => end.x <= first.x) == 2 * pair + 1
    prove ends[2 * pair + 1..].count(end => end.x <= first.x) == 0
  }
}
