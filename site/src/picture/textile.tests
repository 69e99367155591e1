import ../rules/samples { fitted_of, tier }
import ./texture { fixed, hole, lines_per_meter }

const scarlet: u32 = 0xe8323f
const cream: u32 = 0xfff1dc

// The texel of a four-panel skirt whose two tiers are 40 and 20 cm deep.
fn texel(trim: Trim, print: Print, around: F64, drop: F64) -> u32 {
  cloth = Cloth(fitted_of([tier(:circle, 40), tier(:rectangle, 20)], panels: 4))
  texture = texture_of(cloth, trim, Coloring { dye: :scarlet, print })
  texture.texel_at(fixed(around), fixed(drop * lines_per_meter))
}

test "darker seams are drawn between the panels and between the tiers" {
  expect texel(:plain, :solid, 0.125, 0.3) == scarlet
  expect texel(:plain, :solid, each(0.0, 0.25, 0.5, 0.75), 0.3) < 0xd00000
  expect texel(:plain, :solid, 0.125, 0.4) < 0xd00000
}

test "spokes color every other panel" {
  expect [0.1, 0.4, 0.6, 0.9].map(around => texel(:plain, :spokes, around, 0.3))
    == [scarlet, cream, scarlet, cream]
}

test "a trim takes the last five centimeters, and there are gaps between coins" {
  expect texel(:ribbon, :solid, 0.1, 0.54) == scarlet
  expect texel(:ribbon, :solid, 0.1, 0.59) == cream
  expect texel(:coins, :solid, 0.0, 0.59) == hole
}
