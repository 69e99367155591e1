import ./pattern { draft }
import ./samples { cut_of, tier }

test "two tiers of four panels take twelve upright seams and eight level ones" {
  seams = seams_of(draft(cut_of([tier(:gore, 40), tier(:circle, 20)], panels: 4)))
  expect seams.count(seam => seam.first.side == :right) == 12
  expect seams.count(seam => seam.first.side == :bottom) == 8
  expect seams.has(Seam {
    first: Edge { ring: 2, place: 3, side: :right },
    second: Edge { ring: 2, place: 0, side: :left },
  })
}

test "whichever edge is longer is gathered onto the other, from end to end" {
  expect stitch(100.0, 300.0, 0, 4) == Stitch { on_first: 0.0, on_second: 0.0, on_seam: 0.0 }
  expect stitch(100.0, 300.0, 1, 4) == Stitch { on_first: 25.0, on_second: 75.0, on_seam: 25.0 }
  expect stitch(300.0, 100.0, 4, 4) == Stitch { on_first: 300.0, on_second: 100.0, on_seam: 100.0 }
}
