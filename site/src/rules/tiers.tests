fn with_depths(depths: [Depth]) -> Tiers? {
  Tiers.of(depths.map(depth_cm => Tier { shape: :circle, depth_cm }))
}

fn Tiers.depths(self) -> List<Int> { @list.map(tier => Int(tier.depth_cm)) }

test "a skirt has one to four tiers, and clears the floor" {
  expect with_depths([]) is none
  expect with_depths([10, 10, 10, 10, 10]) is none
  expect with_depths([50, 46]) is none
  expect with_depths([50, 45]) is not none
}

test "a tier can grow only into the room that's left" {
  var tiers = with_depths([30, 40]) else panic("these fit")
  tiers.set(0, Tier { shape: :gore, depth_cm: 90 })
  expect tiers.depths() == [55, 40]
  expect tiers.list[0].shape == :gore
}

test "a ruffle takes its room from the deepest tier, once the skirt is full length" {
  var tiers = with_depths([20, 50]) else panic("these fit")
  tiers.add_ruffle()
  expect tiers.depths() == [20, 50, 18]
  tiers.add_ruffle()
  expect tiers.depths() == [20, 39, 18, 18]
  tiers.add_ruffle()
  expect tiers.depths() == [20, 39, 18, 18]
}

test "any tier can be removed but the only one" {
  var tiers = with_depths([20, 50]) else panic("these fit")
  tiers.remove(2)
  tiers.remove(0)
  expect tiers.depths() == [50]
  tiers.remove(0)
  expect tiers.depths() == [50]
}
