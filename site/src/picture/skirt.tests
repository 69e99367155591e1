import ../physics/cloth { spinning }
import ../rules/samples { cut_of, tier }

test "a skirt that's fully open is drawn out to its pattern's limit, and no further" {
  surface = surface_of(spinning(cut_of([tier(:half_circle, 60)]), 12.0).cloth)
  furthest = surface.spots.map(spot => spot.point.xz().length()).max() else 0.0
  expect 0.4 < furthest <= 0.407
}
