import ../rules/samples { cut_of, tier }

const scarlet = color_of(0xe8323f)
const cream = color_of(0xfff1dc)

fn textile_with(trim: Trim, print: Print) -> Textile {
  cloth = Cloth(cut_of([tier(:circle, 40), tier(:rectangle, 20)], panels: 4), 0.0)
  Textile(cloth, trim, Coloring { dye: :scarlet, print })
}

test "seams are drawn between the panels and between the tiers" {
  textile = textile_with(:plain, :solid)
  expect textile.color_at(0.125, 0.3) == scarlet
  expect textile.color_at(0.25, 0.3) == scarlet * 0.75
  expect textile.color_at(0.125, 0.4) == scarlet * 0.75
}

test "spokes color every other panel" {
  textile = textile_with(:plain, :spokes)
  expect [0.1, 0.4, 0.6, 0.9].filter_map(around => textile.color_at(around, 0.3))
    == [scarlet, cream, scarlet, cream]
}

test "a trim takes the last five centimeters, and there are gaps between coins" {
  expect textile_with(:ribbon, :solid).color_at(0.1, 0.54) == scarlet
  expect textile_with(:ribbon, :solid).color_at(0.1, 0.59) == cream
  expect textile_with(:coins, :solid).color_at(0.0, 0.59) is none
}
