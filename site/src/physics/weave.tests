import ../rules/cut { PanelCount }
import ../rules/grid { knot_at }
import ../rules/pattern { Panel }
import ../rules/samples { AnyCut, fitted_of, tier }

fn Weave.weft_of(self, row: Int) -> List<Thread> {
  @threads.filter(thread => thread.grain == :weft and thread.from / columns == row)
}

fn Weave.expect_one_thread_to_each_neighbor(self) {
  var expected = List<(Int, Int)>()
  for row in 1..@rows.size {
    for column in 0..columns {
      expected.push((knot_at(row, column), knot_at(row, column + 1)))
      for side in -1..=1 {
        expected.push((knot_at(row - 1, column + side), knot_at(row, column)))
      }
    }
  }

  expect @threads.map(thread => (thread.from, thread.to)).sorted() == expected.sorted()
}

test "each knot has just one thread to each of its neighbors, across the seams too" {
  weave = sew(fitted_of([tier(:trumpet, 20), tier(:circle, 8, 60)], panels: each(4, 6, 8, 12, 16)))
  weave.expect_one_thread_to_each_neighbor()
}

test "in any cut, each knot has just one thread to each of its neighbors" (sample: AnyCut) {
  set_time_limit(120s)
  sew(sample.fitted()).expect_one_thread_to_each_neighbor()
}

// The distance between two points of a flat panel, each given as a share of the way across it and
// millimeters down it. This goes by the law of cosines, and not by `flat_point`.
fn apart_mm(panel: Panel, count: PanelCount, a: (F64, Int), b: (F64, Int)) -> F64 {
  arcs = [a, b].map(((share, down)) => (share - 0.5) * F64(panel.width_at(count, down)))
  if panel.shape == :rectangle { return (arcs[1] - arcs[0]).hypot(F64(b.1 - a.1)) }

  wedge = F64(panel.bottom(count) - panel.top) / F64(panel.depth)
  (r, s) = (F64(panel.top) / wedge + F64(a.1), F64(panel.top) / wedge + F64(b.1))
  (r * r + s * s - 2.0 * r * s * (arcs[1] / s - arcs[0] / r).cos()).sqrt()
}

// How long a thread should be, from the two knots that it joins.
fn modeled_mm(pattern: Pattern, seam_rows: [Int], thread: Thread) -> F64 {
  (upper, lower, gaps) = (thread.from / 96, thread.to / 96, 96 / pattern.count)
  ring = seam_rows.count(row => row < lower) - 1
  panel = pattern.rings[ring]
  if upper == seam_rows[ring + 1] and pattern.rings.get(ring + 1) is some(below) {
    return F64(min(panel.bottom(pattern.count), below.top)) / F64(gaps)
  }

  // A thread that runs to the left from an upright seam starts at its panel's right edge.
  rightward = (thread.to - thread.from + 1).floor_mod(96) - 1
  start = if rightward < 0 { thread.to % gaps + 1 } else { thread.from % gaps }
  ends = [(start, upper), (start + rightward, lower)].map(((across, row)) => {
    down = panel.depth * (row - seam_rows[ring]) / (seam_rows[ring + 1] - seam_rows[ring])
    (F64(across) / F64(gaps), down)
  })

  apart_mm(panel, pattern.count, ends[0], ends[1])
}

test "in any cut, the cloth on both sides of a seam is shared evenly among its stitches" (
  sample: AnyCut,
) {
  set_time_limit(120s)
  (pattern, weave) = (draft(sample.fitted()), sew(sample.fitted()))
  for thread in weave.threads {
    expect (1000.0 * thread.length).is_near(modeled_mm(pattern, weave.grid.seam_rows, thread), 1e-3)
    expect (thread.grain == :weft) == (thread.from / 96 == thread.to / 96)
    expect (thread.grain == :warp) == (thread.from % 96 == thread.to % 96)
  }
}

test "a gathered seam is as long as its shorter edge, in even stitches" {
  weave = sew(fitted_of([tier(:rectangle, 20, 250), tier(:rectangle, 10, 75)]))
  expect weave.weft_of(1).all(thread => thread.length.is_near(0.672 / 96.0, 1e-9))
  expect weave.weft_of(2).all(thread => thread.length.is_near(1.680 / 96.0, 1e-9))

  // Three quarters of a 210 mm edge is cut as 157 mm.
  expect weave.weft_of(6).all(thread => thread.length.is_near(0.157 / 12.0, 1e-9))
}

test "the knots weigh what the cloth and its trim do" {
  weave = sew(fitted_of([tier(:circle, 60)], fabric: :velvet, trim: :coins))
  kilograms = weave.rows.sum(row => row.mass) * 96.0
  expect kilograms.is_near(1.535 * 0.3 + 4.448 * 0.09, 0.002)
}

test "no row may reach beyond its own weft, or the warp above it" (sample: AnyCut) {
  set_time_limit(120s)
  weave = sew(sample.fitted())
  waist_radius = F64(draft(sample.fitted()).rings[0].top * sample.panels) / 6283.0
  for index in waist_row..weave.rows.size {
    row = weave.rows[index]

    // Straight threads cut the corners of a curve, by less than a part in a hundred.
    expect row.reach * 6.2832 <= 1.01 * weave.weft_of(index).sum(thread => thread.length)
    expect waist_radius - 0.002 < row.reach <= waist_radius + row.drop
  }
}
