import ./pattern { draft }
import ./samples { AnyCut, fitted_of, tier }

test "even a shallow tier has three rows to fold with" {
  grid = Grid.of(draft(fitted_of([tier(:gore, 46), tier(:circle, 8)])))
  expect grid.seam_rows == [0, 1, 12, 15]
}

test "the pieces cover the grid, and meet only at their edges" (sample: AnyCut) {
  pattern = draft(sample.fitted())
  grid = Grid.of(pattern)
  var covered = List<Int>()
  for ring in 0..pattern.rings.size {
    for down in 0..grid.gaps_down(ring) {
      for place in 0..pattern.count {
        for across in 0..grid.gaps_across() {
          covered.push(grid.knot_in(ring, place, across, down))
        }
      }
    }
  }

  expect covered == List.filled_by(grid.seam_rows[pattern.rings.size] * columns, knot => knot)
}
