// The sewn skirt is a grid of knots, numbered round each row and then down. The two edges of a seam
// are made of the very same knots, so no motion can part them.
import ./cut { PanelCount }
import ./pattern { Pattern }
import ./seams { Edge, Seam, joins_neighbors }

// Every count of panels divides this.
pub const columns = 96

const row_spacing_mm = 45

// `seam_rows` has the row at the top of each ring, and then the hem's.
pub data Grid { count: PanelCount, seam_rows: List<Int> }

pub fn Grid.of(pattern: Pattern) -> Grid {
  var seam_rows: List<Int> = [0, 1], row = 1
  for panel in pattern.tiers() {
    row += max(panel.depth.ceil_div(row_spacing_mm), 3)
    seam_rows.push(row)
  }

  Grid { count: pattern.count, seam_rows }
}

// Columns wrap round the skirt.
pub fn knot_at(row: Int, column: Int) -> Int { row * columns + column.floor_mod(columns) }

pub fn Grid.gaps_across(self) -> Int { columns / @count }

pub fn Grid.gaps_down(self, ring: Size) -> Int { @seam_rows[ring + 1] - @seam_rows[ring] }

// The knot that's `across` and `down` from the top left corner of a piece.
pub fn Grid.knot_in(self, ring: Size, place: Size, across: Int, down: Int) -> Int {
  knot_at(@seam_rows[ring] + down, place * @gaps_across() + across)
}

// The knots of an edge are counted from its top or its left end.
pub fn Grid.knot_on(self, edge: Edge, index: Int) -> Int {
  Edge { ring, place, side } = edge
  match side {
    :top => @knot_in(ring, place, index, 0)
    :bottom => @knot_in(ring, place, index, @gaps_down(ring))
    :left => @knot_in(ring, place, 0, index)
    :right => @knot_in(ring, place, @gaps_across(), index)
  }
}

pub proof fn seams_never_part(grid: Grid, seam: Seam, index: u8) {
  require grid.seam_rows.all(row => 0 <= row <= 1_000_000)
  require joins_neighbors(seam, grid.seam_rows.size - 1, grid.count)
  claim grid.knot_on(seam.first, index) == grid.knot_on(seam.second, index)
}
