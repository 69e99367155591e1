// The sewn skirt is a grid of knots, numbered round each row and then down. The two edges of a seam
// are made of the very same knots, so no motion can part them.
import ./cut { PanelCount }
import ./pattern { Pattern }
import ./seams { Edge, seams_of }

// Every count of panels divides this.
pub const columns = 96

const row_spacing_mm = 45

// `seam_rows` has the row at the top of each ring, and then the hem's.
pub data Grid { count: PanelCount, seam_rows: List<Int> }

// The waistband has the first two rows, and each tier has rows of its own below the one above.
pub spec fn Grid.fits(self, pattern: Pattern) -> Bool {
  @count == pattern.count
    and @seam_rows.size == pattern.rings.size + 1
    and @seam_rows[0] == 0
    and @seam_rows[1] == 1
    and every ring in 1..@seam_rows.size {
      0 <= @seam_rows[ring - 1] < @seam_rows[ring] <= 25 * ring
    }
}

pub fn Grid.of(pattern: Pattern) -> Grid {
  claim result.fits(pattern)

  var seam_rows: List<Int> = [0, 1], row = 1
  for panel in pattern.tiers() {
    row += max(panel.depth.ceil_div(row_spacing_mm), 3)
    seam_rows.push(row)
  }

  Grid { count: pattern.count, seam_rows }
}

// Columns wrap round the skirt.
pub fn knot_at(row: Int, column: Int) -> Int { row * columns + column.floor_mod(columns) }

pub fn Grid.gaps_across(self) -> Int { columns / @count }

pub fn Grid.gaps_down(self, ring: Size) -> Int { @seam_rows[ring + 1] - @seam_rows[ring] }

// The knot that's `across` and `down` from the top left corner of a piece.
pub fn Grid.knot_in(self, ring: Size, place: Size, across: Int, down: Int) -> Int {
  knot_at(@seam_rows[ring] + down, place * @gaps_across() + across)
}

// How far across its piece a knot is, from 0 at the left edge to 1 at the right.
pub fn Grid.share_at(self, across: Int) -> F64 { F64(across) / F64(@gaps_across()) }

// The knots divide a top or a bottom edge equally from end to end, whatever its length. So where
// two edges share their knots, each stitch takes up the same surplus of the longer.
pub proof fn gathers_evenly(grid: Grid, across: Int) {
  require 0 <= across < grid.gaps_across()

  spec share = grid.share_at(across + 1) - grid.share_at(across)
  claim (share - 1.0 / F64(grid.gaps_across())).abs() <= 1e-12
  claim grid.share_at(0).abs() <= 1e-12 and (grid.share_at(grid.gaps_across()) - 1.0).abs() <= 1e-12
}

// How many threads run along an edge.
pub spec fn Grid.gaps_on(self, edge: Edge) -> Int {
  if edge.side is :top | :bottom { @gaps_across() } else { @gaps_down(edge.ring) }
}

// The knots of an edge are counted from its top or its left end.
pub fn Grid.knot_on(self, edge: Edge, index: Int) -> Int {
  Edge { ring, place, side } = edge
  match side {
    :top => @knot_in(ring, place, index, 0)
    :bottom => @knot_in(ring, place, index, @gaps_down(ring))
    :left => @knot_in(ring, place, 0, index)
    :right => @knot_in(ring, place, @gaps_across(), index)
  }
}

// On a pattern's own grid, both edges of each of its seams are the same knots from end to end.
pub proof fn no_seam_of_a_pattern_parts(pattern: Pattern) {
  spec grid = Grid.of(pattern)
  claim every seam in seams_of(pattern) {
    grid.gaps_on(seam.first) == grid.gaps_on(seam.second) > 0
      and every index in 0..=grid.gaps_on(seam.first) {
        grid.knot_on(seam.first, index) == grid.knot_on(seam.second, index)
      }
  }
}

// No seam catches a third piece, and none is sewn to itself: once its right and bottom edges are
// left to its neighbors, a piece has each of its knots to itself.
pub proof fn pieces_meet_only_at_edges(pattern: Pattern, a: PieceKnot, b: PieceKnot) {
  spec grid = Grid.of(pattern)

  require a.is_in(pattern, grid) and b.is_in(pattern, grid) and a != b

  claim grid.knot_in(a.ring, a.place, a.across, a.down)
    != grid.knot_in(b.ring, b.place, b.across, b.down)
}

pub data PieceKnot { ring: Size, place: Size, across: Size, down: Size }

spec fn PieceKnot.is_in(self, pattern: Pattern, grid: Grid) -> Bool {
  @ring < pattern.rings.size
    and @place < pattern.count
    and @across < grid.gaps_across()
    and @down < grid.gaps_down(@ring)
}
