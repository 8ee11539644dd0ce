// Plane geometry for the slow model in model.tests. It shares nothing with overlap.stet.

pub type Point = (F64, F64)

pub fn distance(a: Point, b: Point) -> F64 { (a.0 - b.0).hypot(a.1 - b.1) }
pub fn dot(a: Point, b: Point) -> F64 { a.0 * b.0 + a.1 * b.1 }
pub fn toward(a: Point, way: Point, by: F64) -> Point { (a.0 + way.0 * by, a.1 + way.1 * by) }

// A line across the bar, from its left face to its right. `part` numbers the part of the piece that
// leads up to it.
pub data Rib { left: Point, right: Point, part: Int }

// Mirrors all that comes after one rib, across the middle of the bar there.
pub fn turn_over(edit ribs: [Rib], pivot: Int) {
  hinge = copy ribs[pivot]
  for edit rib in ribs[pivot + 1..] {
    rib = Rib { ..rib, left: hinge.reflect(rib.right), right: hinge.reflect(rib.left) }
  }
}

pub fn Rib.reflect(self, point: Point) -> Point {
  across = toward(@right, @left, -1.0)
  share = dot(toward(point, @left, -1.0), across) / dot(across, across)
  toward(point, across, 1.0 - 2.0 * share)
}

// Returns how far the ribs reach from end to end, in the direction of `way`.
pub fn span(ribs: [Rib], way: Point) -> F64 {
  var least = F64.infinity(), most = -F64.infinity()
  for rib in ribs {
    least = min(least, min(dot(rib.left, way), dot(rib.right, way)))
    most = max(most, max(dot(rib.left, way), dot(rib.right, way)))
  }

  (most - least) / distance(way, (0.0, 0.0))
}

// The edge of a part runs along both its faces, and across both its ends.
data Edge { from: Point, to: Point, part: Int }

// Returns the pairs of parts whose edges cross, the lower number first. A part may cross itself.
pub fn crossings(ribs: [Rib]) -> Set<(Int, Int)> {
  var edges = List<Edge>()
  for index in 1..ribs.size {
    (before, rib) = (ribs[index - 1], ribs[index])
    edges.push(edge(before.left, rib.left, rib.part))
    edges.push(edge(before.right, rib.right, rib.part))
    if index == 1 or before.part != rib.part {
      edges.push(edge(before.left, before.right, rib.part))
    }

    if ribs.get(index + 1)?.part != rib.part { edges.push(edge(rib.left, rib.right, rib.part)) }
  }

  // Each edge is compared with those that start before it ends.
  edges.sort_by(each_edge => each_edge.from.0)
  var found = Set<(Int, Int)>()
  for index, one in edges {
    for other in edges[index + 1..] {
      if other.from.0 > one.to.0 { break }
      if one.crosses(other) {
        found.add((min(one.part, other.part), max(one.part, other.part)))
      }
    }
  }

  found
}

fn edge(a: Point, b: Point, part: Int) -> Edge {
  if a.0 <= b.0 { Edge { from: a, to: b, part } } else { Edge { from: b, to: a, part } }
}

// Edges that only touch, as neighbours do, don't cross.
fn Edge.crosses(self, other: Edge) -> Bool { @parts(other) and other.parts(self) }

// Whether the other edge's ends are on opposite sides of this one's line.
fn Edge.parts(self, other: Edge) -> Bool {
  (a, b) = (@height_of(other.from), @height_of(other.to))
  min(a, b) < -1e-12 and max(a, b) > 1e-12
}

fn Edge.height_of(self, point: Point) -> F64 {
  (@to.0 - @from.0) * (point.1 - @from.1) - (@to.1 - @from.1) * (point.0 - @from.0)
}

test "a hook crosses its shank only once it reaches it" {
  reach = each(1.1, 0.9)
  ribs = [
    Rib { left: (0.0, 1.0), right: (0.0, 0.0), part: 0 },
    Rib { left: (9.0, 1.0), right: (10.0, 0.0), part: 0 },
    Rib { left: (9.0, 5.0), right: (10.0, 6.0), part: 1 },
    Rib { left: (5.0, 5.0), right: (4.0, 6.0), part: 1 },
    Rib { left: (5.0, reach), right: (4.0, reach), part: 2 },
  ]

  expect crossings(ribs).keys() == if reach > 1.0 { [] } else { [(0, 2)] }
}
