// Sews a cut into knots and the threads between them. Lengths here are in meters, and masses are in
// kilograms.
import ../rules/cut { Cut, Fitted }
import ../rules/flat { flat_point }
import ../rules/grid { Grid, columns }
import ../rules/pattern { Pattern, draft }
import ../rules/reach { Reach, allowed_radius, girths_of, reaches_of }
import ../rules/seams { Seam, joins_neighbors, seams_of }

// The waistband's two rows are fixed to the form, and the rest hang from the second.
pub const waist_row = 1
pub const first_hanging = (waist_row + 1) * columns

// What all the knots of one row have in common. `drop` is the length of cloth between the row and
// the waist seam, and `pitch` is the length between two of its knots. `area` and `mass` are one
// knot's, and `inertia` is the mass that its threads feel.
pub data Row {
  drop: F64,
  pitch: F64,
  reach: Reach,
  area: F64 = 0.0,
  mass: F64 = 0.0,
  inertia: F64 = 0.0,
}

// Warp runs down the skirt, weft runs round it, and bias runs corner to corner.
pub type Grain = warp | bias | weft

// `length` is how far apart the two knots are in the flat pattern.
pub data Thread { from: Int, to: Int, grain: Grain, length: F64 }

pub data Weave { grid: Grid, rows: List<Row>, threads: List<Thread> }

fn meters(mm: Int) -> F64 { F64(mm) / 1000.0 }

// Whether `threads` join each knot of a level seam to the next, by an equal share of its shorter
// edge.
spec fn is_gathered(threads: [Thread], pattern: Pattern, grid: Grid, seam: Seam) -> Bool {
  upper = pattern.rings[seam.first.ring].bottom(pattern.count)
  lower = pattern.rings[seam.second.ring].top
  every index in 0..grid.gaps_across() {
    any thread in threads {
      thread.grain == :weft
        and thread.from == grid.knot_on(seam.first, index)
        and thread.to == grid.knot_on(seam.first, index + 1)
        and identical(thread.length, F64(min(upper, lower)) / 1000.0 / F64(grid.gaps_across()))
    }
  }
}

pub fn sew(fitted: Fitted) -> Weave {
  claim result.grid == Grid.of(draft(fitted))
  claim are_limited(result.rows, draft(fitted), result.grid)
  claim every seam in seams_of(draft(fitted)) {
    if seam.first.side == :bottom {
      is_gathered(result.threads, draft(fitted), result.grid, seam)
    }
  }

  pattern = draft(fitted)
  grid = Grid.of(pattern)
  var threads = List<Thread>()
  for ring in 0..pattern.rings.size {
    for place in 0..pattern.count { threads.append(weave_piece(pattern, grid, ring, place)) }
  }

  seams = seams_of(pattern)
  for index, seam in seams {
    invariant every done in seams[..index] {
      if done.first.side == :bottom { is_gathered(threads, pattern, grid, done) }
    }

    threads.append(sew_seam(pattern, grid, seam))
  }

  var rows = rows_of(pattern, grid)
  weigh(edit rows, fitted.cut)
  Weave { grid, rows, threads }
}

// How many millimeters of cloth lie between the waist seam and a row, `down` rows into a ring.
pub spec fn level_of(pattern: Pattern, grid: Grid, ring: Size, down: Int) -> Int {
  require grid.fits(pattern) and 1 <= ring < pattern.rings.size

  pattern.start_of(ring) + pattern.rings[ring].depth * down / grid.gaps_down(ring)
}

// Each row has the reach of its own level of the pattern, and none has more than the pattern
// allows.
pub spec fn are_limited(rows: [Row], pattern: Pattern, grid: Grid) -> Bool {
  if not grid.fits(pattern) or rows.size != grid.seam_rows[pattern.rings.size] + 1 { return false }

  reaches = reaches_of(girths_of(pattern))
  rows.all(row => row.reach <= allowed_radius(pattern)) and every ring in 1..pattern.rings.size {
    every down in 0..=grid.gaps_down(ring) {
      (row, level) = (grid.seam_rows[ring] + down, level_of(pattern, grid, ring, down))
      row < rows.size
        and 0 <= level < reaches.size
        and identical(rows[row].reach, F64(reaches[level]) / 1000.0)
    }
  }
}

spec fn has_levels(drops: [Int], pattern: Pattern, grid: Grid, ring: Size) -> Bool {
  require grid.fits(pattern) and 1 <= ring < pattern.rings.size

  grid.seam_rows[ring + 1] < drops.size and every down in 0..=grid.gaps_down(ring) {
    drops[grid.seam_rows[ring] + down] == level_of(pattern, grid, ring, down)
  }
}

// How far below the waist seam each row is, in millimeters.
fn drops_of(pattern: Pattern, grid: Grid) -> List<Int> {
  proved require grid.fits(pattern)
  claim result.size == grid.seam_rows[pattern.rings.size] + 1
  claim every ring in 1..pattern.rings.size { has_levels(result, pattern, grid, ring) }

  var drops: List<Int> = [-pattern.rings[0].depth, 0], start = 0
  for ring in 1..pattern.rings.size {
    invariant drops.size == grid.seam_rows[ring] + 1
    invariant start == pattern.start_of(ring) == drops[drops.size - 1]

    (depth, gaps) = (pattern.rings[ring].depth, grid.gaps_down(ring))
    drops.append(List.filled_by(gaps, gap => start + depth * (gap + 1) / gaps))
    start += depth
  }

  drops
}

fn rows_of(pattern: Pattern, grid: Grid) -> List<Row> {
  proved require grid.fits(pattern)
  claim are_limited(result, pattern, grid)

  drops = drops_of(pattern, grid)
  girths = girths_of(pattern)
  reaches = reaches_of(girths)
  drops.map(drop => Row {
    drop: meters(drop),
    pitch: meters(girths[max(drop, 0)]) / F64(columns),
    reach: meters(reaches[max(drop, 0)]),
  })
}

// Each row carries half of the cloth on either side of it, and the hem carries the trim too.
fn weigh(edit rows: [Row], cut: Cut) {
  claim every index, row in rows { identical(row.reach, (old rows)[index].reach) }

  for row in waist_row + 1..rows.size {
    half_depth = (rows[row].drop - rows[row - 1].drop) / 2.0
    rows[row - 1].area += half_depth * rows[row - 1].pitch
    rows[row].area += half_depth * rows[row].pitch
  }

  for edit row in rows { row.mass = row.area * F64(cut.fabric.grams) / 1000.0 }
  edit hem = rows[rows.size - 1]
  hem.mass += hem.pitch * F64(cut.trim.grams) / 1000.0

  // A very light knot with a heavy load below it would shake faster than a tick can follow.
  var load = 0.0
  for row in reverse 0..rows.size {
    rows[row].inertia = max(rows[row].mass, 0.05 * load)
    load += rows[row].mass
  }
}

// One panel of the pattern, in its place in the grid.
type Piece { pattern: read Pattern, grid: read Grid, ring: Size, place: Size }

// The thread between two of a piece's knots, each given as (across, down).
fn Piece.thread(self, grain: Grain, from: (Int, Int), to: (Int, Int)) -> Thread {
  panel = @pattern.rings[@ring]
  ends = [from, to].map(((across, down)) => {
    share = @grid.share_at(across)
    flat_point(panel, @pattern.count, share, panel.depth * down / @grid.gaps_down(@ring))
  })

  Thread {
    from: @grid.knot_in(@ring, @place, from.0, from.1),
    to: @grid.knot_in(@ring, @place, to.0, to.1),
    grain,
    length: (ends[1] - ends[0]).length() / 1000.0,
  }
}

// The threads inside a piece, and along its hem if it has one. Its other edges belong to seams.
fn weave_piece(pattern: Pattern, grid: Grid, ring: Size, place: Size) -> List<Thread> {
  piece = Piece { pattern, grid, ring, place }
  has_hem = ring == pattern.rings.size - 1
  var threads = List<Thread>()
  for down in 1..=grid.gaps_down(ring) {
    for across in 0..grid.gaps_across() {
      threads.push(piece.thread(:bias, (across, down - 1), (across + 1, down)))
      threads.push(piece.thread(:bias, (across + 1, down - 1), (across, down)))
      if across > 0 {
        threads.push(piece.thread(:warp, (across, down - 1), (across, down)))
      }

      if down < grid.gaps_down(ring) or has_hem {
        threads.push(piece.thread(:weft, (across, down), (across + 1, down)))
      }
    }
  }

  threads
}

fn sew_seam(pattern: Pattern, grid: Grid, seam: Seam) -> List<Thread> {
  proved require grid.fits(pattern) and joins_neighbors(seam, pattern.rings.size, pattern.count)
  claim if seam.first.side == :bottom { is_gathered(result, pattern, grid, seam) }
  claim result.size == grid.gaps_on(seam.first)

  (first, second) = (seam.first, seam.second)

  // The two edges of an upright seam are mirror images, so there's nothing to gather.
  if first.side == :right {
    piece = Piece { pattern, grid, ring: second.ring, place: second.place }
    return List.filled_by(
      grid.gaps_down(second.ring),
      down => piece.thread(:warp, (0, down), (0, down + 1)),
    )
  }

  shorter = min(pattern.rings[first.ring].bottom(pattern.count), pattern.rings[second.ring].top)
  gaps = grid.gaps_across()
  List.filled_by(gaps, index => Thread {
    from: grid.knot_on(first, index),
    to: grid.knot_on(first, index + 1),
    grain: :weft,
    length: meters(shorter) / F64(gaps),
  })
}
