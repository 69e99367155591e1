// The tiers of a skirt, from the waist down, as the dancer chooses them.
import ./measurements { Longest }

pub const max_tiers = 4
pub const min_depth_cm = 8

// A longer skirt would drag on the stand's turntable.
pub const max_length_cm = 95

// How a ring of panels widens on the way down. `sweep` is the angle that the ring covers when it's
// laid flat, in thousandths of a radian. `kick` is extra width that comes only near the bottom, as
// a multiple of the depth.
pub table Shape | label: Str    | sweep: u16 | kick: u8 {
  rectangle     | "Rectangle"   | 0          | 0
  gore          | "Gore"        | 1571       | 0
  trumpet       | "Trumpet"     | 1000       | 4
  half_circle   | "Half circle" | 3142       | 0
  circle        | "Circle"      | 6284       | 0
  double_circle | "Two circles" | 12567      | 0
}

pub type Depth = Int where min_depth_cm <= it <= max_length_cm

// The length of a tier's top edge, as a percentage of the edge that it's sewn to.
pub type Fullness = Int where 40 <= it <= 250

pub data Tier { shape: Shape, depth_cm: Depth, fullness: Fullness = 100 }

pub data Tiers { list: List<Tier> }
  where 1 <= list.size <= max_tiers and length_of(list) <= max_length_cm

fn length_of(tiers: [Tier]) -> Int { tiers.sum(tier => Int(tier.depth_cm)) }

pub fn Tiers.of(take list: List<Tier>) -> Tiers? {
  if not (1 <= list.size <= max_tiers) or length_of(list) > max_length_cm { return none }
  Tiers { list }
}

pub fn Tiers.length_cm(self) -> Int { length_of(@list) }

// The tiers as they're sewn, where no skirt can be longer than `longest_cm`.
pub fn Tiers.taken_up(self, longest_cm: Longest) -> Tiers {
  claim never panics
  claim is_taken_up(result.list, @list, longest_cm)
  claim if @length_cm() <= longest_cm { result == self }

  shortened(@list, longest_cm)
}

// Only lengths change, and by no more than they have to in all.
pub spec fn is_taken_up(sewn: [Tier], chosen: [Tier], longest_cm: Int) -> Bool {
  is_evenly_shorter(sewn, chosen) and length_of(sewn) == min(length_of(chosen), longest_cm)
}

// A tier that has lost some length is still as long as any above it, and within a centimeter of
// any below.
spec fn is_evenly_shorter(sewn: [Tier], chosen: [Tier]) -> Bool {
  sewn.size == chosen.size and every index, tier in sewn {
    was = chosen[index]
    is_among_longest = every other, rival in sewn {
      rival.depth_cm <= tier.depth_cm + if other > index { 1 } else { 0 }
    }

    tier.shape == was.shape
      and tier.fullness == was.fullness
      and (tier.depth_cm == was.depth_cm or (tier.depth_cm < was.depth_cm and is_among_longest))
  }
}

// Takes a centimeter at a time from the tier that's then deepest.
fn shortened(chosen: [Tier], longest_cm: Longest) -> Tiers {
  require 1 <= chosen.size <= max_tiers
  claim never panics
  claim is_taken_up(result.list, chosen, longest_cm)

  var sewn: List<Tier> = chosen
  while length_of(sewn) > longest_cm {
    index = deepest(sewn)
    sewn[index].depth_cm -= 1
  }

  Tiers { list: sewn }
}

// In a tie, that's the upper one.
fn deepest(tiers: [Tier]) -> Size {
  require tiers.size > 0
  claim result < tiers.size
  claim every tier in tiers { tier.depth_cm <= tiers[result].depth_cm }
  claim every above in 0..result { tiers[above].depth_cm < tiers[result].depth_cm }

  var found: Size = 0
  for index, tier in tiers {
    if tier.depth_cm > tiers[found].depth_cm { found = index }
  }

  found
}

// The deepest that a tier can be while the others stay as they are.
pub fn Tiers.room_for(self, index: Size) -> Int {
  require index < @list.size

  max_length_cm - @length_cm() + @list[index].depth_cm
}

// Replaces a tier, and shortens the new one if the skirt would otherwise be too long.
pub fn Tiers.set(edit self, index: Size, tier: Tier) {
  require index < @list.size
  claim never panics
  claim @list.size == old @list.size
  claim every other, was in old @list { other == index or @list[other] == was }
  claim @list[index].shape == tier.shape and @list[index].fullness == tier.fullness
  claim @list[index] == tier
    or (@list[index].depth_cm < tier.depth_cm and @length_cm() == max_length_cm)

  depth_cm = min(tier.depth_cm, @room_for(index))
  @list[index] = Tier { ..tier, depth_cm }
}

const ruffle = Tier { shape: :rectangle, depth_cm: 18, fullness: 160 }

// Adds a gathered ruffle at the hem. If there's no room for it, it's taken up along with the rest.
pub fn Tiers.add_ruffle(edit self) {
  claim never panics
  claim if old @list.size == max_tiers {
    @list == old @list
  } else {
    is_taken_up(@list, old @list + [ruffle], max_length_cm)
  }

  if @list.size == max_tiers { return }
  self = shortened(@list + [ruffle], max_length_cm)
}

// The only tier can't be removed.
pub fn Tiers.remove(edit self, index: Size) {
  claim never panics
  claim if old @list.size > 1 and index < old @list.size {
    @list == (old @list)[..index] + (old @list)[index + 1..]
  } else {
    @list == old @list
  }

  if @list.size > 1 and index < @list.size { _ = @list.remove(index) }
}
