import ../rules/grid { knot_at }
import ../rules/samples { AnyCut, cut_of, tier }

fn Weave.weft_of(self, row: Int) -> List<Thread> {
  @threads.filter(thread => thread.grain == :weft and thread.from / columns == row)
}

test "each knot has just one thread to each of its neighbors, across the seams too" {
  weave = sew(cut_of([tier(:trumpet, 20), tier(:circle, 8, 60)], panels: each(4, 6, 8, 12, 16)))
  var expected = List<(Int, Int)>()
  for row in 1..weave.rows.size {
    for column in 0..columns {
      expected.push((knot_at(row, column), knot_at(row, column + 1)))
      for side in -1..=1 {
        expected.push((knot_at(row - 1, column + side), knot_at(row, column)))
      }
    }
  }

  expect weave.threads.map(thread => (thread.from, thread.to)).sorted() == expected.sorted()
}

test "a gathered seam is as long as its shorter edge, in even stitches" {
  weave = sew(cut_of([tier(:rectangle, 20, 250), tier(:rectangle, 10, 75)]))
  expect weave.weft_of(1).all(thread => thread.length.is_near(0.672 / 96.0, 1e-9))
  expect weave.weft_of(2).all(thread => thread.length.is_near(1.680 / 96.0, 1e-9))

  // Three quarters of a 210 mm edge is cut as 157 mm.
  expect weave.weft_of(6).all(thread => thread.length.is_near(0.157 / 12.0, 1e-9))
}

test "the knots weigh what the cloth and its trim do" {
  weave = sew(cut_of([tier(:circle, 60)], fabric: :velvet, trim: :coins))
  kilograms = weave.rows.sum(row => row.mass) * 96.0
  expect kilograms.is_near(1.535 * 0.3 + 4.448 * 0.09, 0.002)
}

test "no row may reach beyond its own weft, or the warp above it" (sample: AnyCut) {
  set_time_limit(120s)
  weave = sew(sample.cut())
  for index in waist_row..weave.rows.size {
    row = weave.rows[index]

    // Straight threads cut the corners of a curve, by less than a part in a hundred.
    expect row.reach * 6.2832 <= 1.01 * weave.weft_of(index).sum(thread => thread.length)
    expect 0.1 < row.reach <= 0.107 + row.drop
  }
}
