import ./pattern { draft }
import ./samples { fitted_of, tier }

test "two tiers of four panels take twelve upright seams and eight level ones" {
  seams = seams_of(draft(fitted_of([tier(:gore, 40), tier(:circle, 20)], panels: 4)))
  expect seams.count(seam => seam.first.side == :right) == 12
  expect seams.count(seam => seam.first.side == :bottom) == 8
  expect seams.has(Seam {
    first: Edge { ring: 2, place: 3, side: :right },
    second: Edge { ring: 2, place: 0, side: :left },
  })
}
