import ./samples { AnyCut }

fn with_depths(depths: [Depth]) -> Tiers? {
  Tiers.of(depths.map(depth_cm => Tier { shape: :circle, depth_cm }))
}

fn Tiers.depths(self) -> List<Int> { @list.map(tier => Int(tier.depth_cm)) }

test "a skirt has one to four tiers, and clears the floor for the tallest dancer" {
  expect with_depths([]) is none
  expect with_depths([10, 10, 10, 10, 10]) is none
  expect with_depths([50, 63]) is none
  expect with_depths([50, 62]) is not none
}

test "a tier can grow only into the room that's left" {
  var tiers = with_depths([30, 40]) else panic("these fit")
  tiers.restyle(0, :gore, 100)
  tiers.set_depth(0, 90, 95)
  expect tiers.depths() == [55, 40]
  expect tiers.list[0].shape == :gore
}

test "a ruffle takes its room from the deepest tier, once the skirt is full length" {
  var tiers = with_depths([20, 50]) else panic("these fit")
  tiers.add_ruffle(95)
  expect tiers.depths() == [20, 50, 18]
  tiers.add_ruffle(95)
  expect tiers.depths() == [20, 39, 18, 18]
  tiers.add_ruffle(95)
  expect tiers.depths() == [20, 39, 18, 18]
}

test "a ruffle's room comes from each tier in turn, once they're level" {
  var tiers = with_depths([40, 15, 40]) else panic("these fit")
  tiers.add_ruffle(95)
  expect tiers.depths() == [31, 15, 31, 18]
}

test "a skirt is taken up from its longest tier, and from the upper one in a tie" {
  prairie = with_depths([22, 24, 26]) else panic("these fit")
  expect prairie.taken_up(72) == prairie
  expect prairie.taken_up(71).depths() == [22, 24, 25]
  expect prairie.taken_up(69).depths() == [22, 23, 24]
  expect prairie.taken_up(62).depths() == [20, 21, 21]
  expect prairie.taken_up(57).depths() == [19, 19, 19]
}

// Cuts every tier down to one level, and gives what's left over to the lowest that were cut.
fn leveled(chosen: [Int], longest_cm: Int) -> List<Int> {
  var level = 200
  while chosen.sum(depth => min(depth, level)) > longest_cm { level -= 1 }
  var depths = chosen.map(depth => min(depth, level))
  for index in reverse 0..depths.size {
    if chosen[index] > level and depths.sum() < longest_cm { depths[index] += 1 }
  }

  depths
}

test "any skirt is taken up as a plain model says" (sample: AnyCut, longest_cm: Longest) {
  tiers = sample.cut().tiers
  expect tiers.taken_up(longest_cm).depths() == leveled(tiers.depths(), longest_cm)
}

test "any tier can be removed but the only one" {
  var tiers = with_depths([20, 50]) else panic("these fit")
  tiers.remove(2, 95)
  tiers.remove(0, 95)
  expect tiers.depths() == [50]
  tiers.remove(0, 95)
  expect tiers.depths() == [50]
}

test "a change to a length, or to the number of tiers, starts from the lengths as sewn" {
  prairie = with_depths([22, 24, 26]) else panic("these fit")
  var shortened_one = copy prairie, added = copy prairie, removed = copy prairie
  shortened_one.set_depth(0, 15, 62)
  added.add_ruffle(57)
  removed.remove(1, 62)
  expect shortened_one.depths() == [15, 21, 21]
  expect added.depths() == [14, 14, 14, 15]
  expect removed.depths() == [20, 21]
}

test "a change that leaves the sewn lengths alone keeps the chosen ones" {
  var tiers = with_depths([22, 24, 26, 20]) else panic("these fit")
  tiers.restyle(1, :gore, 150)
  tiers.set_depth(0, 14, 57)
  tiers.set_depth(0, 40, 57)
  tiers.add_ruffle(57)
  tiers.remove(4, 57)
  expect tiers.depths() == [22, 24, 26, 20]
}
