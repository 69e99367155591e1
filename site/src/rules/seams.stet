// Which edge is sewn to which.
import ./pattern { Pattern }

pub type Side = top | bottom | left | right

// One edge of one piece. `place` counts the panels round their ring.
pub data Edge { ring: Size, place: Size, side: Side }

pub data Seam { first: Edge, second: Edge } where first != second

spec fn joins(seam: Seam, edge: Edge) -> Bool { seam.first == edge or seam.second == edge }

// Only the top of the waistband and the hem are left free.
spec fn must_be_sewn(pattern: Pattern, edge: Edge) -> Bool {
  is_in_pattern = edge.ring < pattern.rings.size and edge.place < pattern.count
  is_waist = edge.ring == 0 and edge.side == :top
  is_hem = edge.ring == pattern.rings.size - 1 and edge.side == :bottom
  is_in_pattern and not is_waist and not is_hem
}

// Whether a seam joins a panel to the next one round, or to the one below.
pub spec fn joins_neighbors(seam: Seam, rings: Int, count: Int) -> Bool {
  (a, b) = (seam.first, seam.second)
  is_next = b.ring == a.ring and b.place == if a.place + 1 == count { 0 } else { a.place + 1 }
  is_below = b.ring == a.ring + 1 and b.place == a.place
  is_upright = a.side == :right and b.side == :left and is_next
  is_level = a.side == :bottom and b.side == :top and is_below
  b.ring < rings and a.place < count and (is_upright or is_level)
}

// Every edge that must be sewn is in exactly one seam, and no other edge is in any.
pub fn seams_of(pattern: Pattern) -> List<Seam> {
  claim every edge: Edge {
    result.count(seam => joins(seam, edge)) == if must_be_sewn(pattern, edge) { 1 } else { 0 }
  }

  claim every seam in result { joins_neighbors(seam, pattern.rings.size, pattern.count) }

  var seams = List<Seam>()
  for ring in 0..pattern.rings.size {
    for place in 0..pattern.count {
      invariant every edge: Edge {
        seams.count(seam => joins(seam, edge)) == seams_so_far(pattern, edge, ring, place)
      }

      next = if place + 1 == pattern.count { 0 } else { place + 1 }
      seams.push(Seam {
        first: Edge { ring, place, side: :right },
        second: Edge { ring, place: next, side: :left },
      })

      if ring > 0 {
        seams.push(Seam {
          first: Edge { ring: ring - 1, place, side: :bottom },
          second: Edge { ring, place, side: :top },
        })
      }
    }
  }

  seams
}

// How many seams an edge is in when the sewing gets to a piece. Each piece in turn is sewn along
// its right and its top.
spec fn seams_so_far(pattern: Pattern, edge: Edge, ring: Int, place: Int) -> Int {
  its_ring = if edge.side == :bottom { edge.ring + 1 } else { edge.ring }
  previous = if edge.place == 0 { pattern.count - 1 } else { edge.place - 1 }
  its_place = if edge.side == :left { previous } else { edge.place }
  is_done = its_ring < ring or (its_ring == ring and its_place < place)
  if must_be_sewn(pattern, edge) and is_done { 1 } else { 0 }
}
