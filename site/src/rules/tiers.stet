// The tiers of a skirt, from the waist down, as the dancer chooses them.
import ./measurements { Longest, max_length_cm }

pub const max_tiers = 4
pub const min_depth_cm = 8
pub const min_fullness = 40
pub const max_fullness = 250

// How a ring of panels widens on the way down. `sweep` is the angle that the ring covers when it's
// laid flat, in thousandths of a radian. `kick` is extra width that comes only near the bottom, as
// a multiple of the depth.
pub table Shape | label: Str    | sweep: u16 | kick: u8 {
  rectangle     | "Rectangle"   | 0          | 0
  gore          | "Gore"        | 1571       | 0
  trumpet       | "Trumpet"     | 1000       | 4
  half_circle   | "Half circle" | 3142       | 0
  circle        | "Circle"      | 6284       | 0
  double_circle | "Two circles" | 12567      | 0
}

pub type Depth = Int where min_depth_cm <= it <= max_length_cm

// The length of a tier's top edge, as a percentage of the edge that it's sewn to.
pub type Fullness = Int where min_fullness <= it <= max_fullness

pub data Tier { shape: Shape, depth_cm: Depth, fullness: Fullness = 100 }

pub data Tiers { list: List<Tier> }
  where 1 <= list.size <= max_tiers and length_of(list) <= max_length_cm

fn length_of(tiers: [Tier]) -> Int { tiers.sum(tier => Int(tier.depth_cm)) }

pub fn Tiers.of(take list: List<Tier>) -> Tiers? {
  if not (1 <= list.size <= max_tiers) or length_of(list) > max_length_cm { return none }
  Tiers { list }
}

pub fn Tiers.length_cm(self) -> Int { length_of(@list) }

// The tiers as they're sewn, where no skirt can be longer than `longest_cm`.
pub fn Tiers.taken_up(self, longest_cm: Longest) -> Tiers {
  claim never panics
  claim is_taken_up(result.list, @list, longest_cm)
  claim if @length_cm() <= longest_cm { result == self }

  shortened(@list, longest_cm)
}

// Only lengths change, and by no more than they have to in all.
pub spec fn is_taken_up(sewn: [Tier], chosen: [Tier], longest_cm: Int) -> Bool {
  is_evenly_shorter(sewn, chosen) and length_of(sewn) == min(length_of(chosen), longest_cm)
}

// A tier that has lost some length is still as long as any above it, and within a centimeter of
// any below.
spec fn is_evenly_shorter(sewn: [Tier], chosen: [Tier]) -> Bool {
  sewn.size == chosen.size and every index, tier in sewn {
    was = chosen[index]
    is_among_longest = every other, rival in sewn {
      rival.depth_cm <= tier.depth_cm + if other > index { 1 } else { 0 }
    }

    tier.shape == was.shape
      and tier.fullness == was.fullness
      and (tier.depth_cm == was.depth_cm or (tier.depth_cm < was.depth_cm and is_among_longest))
  }
}

// Takes a centimeter at a time from the tier that's then deepest.
fn shortened(chosen: [Tier], longest_cm: Longest) -> Tiers {
  require 1 <= chosen.size <= max_tiers
  claim never panics
  claim is_taken_up(result.list, chosen, longest_cm)

  var sewn: List<Tier> = chosen
  while length_of(sewn) > longest_cm {
    index = deepest(sewn)
    sewn[index].depth_cm -= 1
  }

  Tiers { list: sewn }
}

// In a tie, that's the upper one.
fn deepest(tiers: [Tier]) -> Size {
  require tiers.size > 0
  claim result < tiers.size
  claim every tier in tiers { tier.depth_cm <= tiers[result].depth_cm }
  claim every above in 0..result { tiers[above].depth_cm < tiers[result].depth_cm }

  var found: Size = 0
  for index, tier in tiers {
    if tier.depth_cm > tiers[found].depth_cm { found = index }
  }

  found
}

// The deepest that a tier can be while the others stay as they're sewn.
pub fn Tiers.room_for(self, index: Size, longest_cm: Longest) -> Int {
  require index < @list.size

  sewn = @taken_up(longest_cm)
  longest_cm - sewn.length_cm() + sewn.list[index].depth_cm
}

// Changes a tier's shape and gather, and leaves every length as it was chosen.
pub fn Tiers.restyle(edit self, index: Size, shape: Shape, fullness: Fullness) {
  require index < @list.size
  claim never panics
  claim @list.size == old @list.size
  claim every other, was in old @list {
    @list[other] == if other == index { Tier { ..was, shape, fullness } } else { was }
  }

  @list[index] = Tier { ..@list[index], shape, fullness }
}

// Makes a tier as deep as is asked, or as there's room for. Like the changes below, this starts
// from the lengths as sewn, and the result is then the dancer's choice.
pub fn Tiers.set_depth(edit self, index: Size, depth_cm: Depth, longest_cm: Longest) {
  require index < @list.size

  spec sewn = (old self).taken_up(longest_cm).list
  spec allowed = min(depth_cm, longest_cm - length_of(sewn) + sewn[index].depth_cm)
  claim never panics
  claim if allowed == sewn[index].depth_cm {
    @list == old @list
  } else {
    @list.size == sewn.size and @length_cm() <= longest_cm and every other, was in sewn {
      now = @list[other]
      now.shape == was.shape
        and now.fullness == was.fullness
        and now.depth_cm == if other == index { allowed } else { was.depth_cm }
    }
  }

  var changed = @taken_up(longest_cm)
  fitting_cm = min(depth_cm, @room_for(index, longest_cm))
  if fitting_cm == changed.list[index].depth_cm { return }
  changed.list[index].depth_cm = fitting_cm
  self = changed
}

const ruffle = Tier { shape: :rectangle, depth_cm: 18, fullness: 160 }

// Adds a gathered ruffle at the hem. If there's no room for it, it's taken up along with the rest.
pub fn Tiers.add_ruffle(edit self, longest_cm: Longest) {
  claim never panics
  claim if old @list.size == max_tiers {
    @list == old @list
  } else {
    is_taken_up(@list, (old self).taken_up(longest_cm).list + [ruffle], longest_cm)
  }

  if @list.size == max_tiers { return }
  self = shortened(@taken_up(longest_cm).list + [ruffle], longest_cm)
}

// The only tier can't be removed.
pub fn Tiers.remove(edit self, index: Size, longest_cm: Longest) {
  spec sewn = (old self).taken_up(longest_cm).list
  claim never panics
  claim if sewn.size > 1 and index < sewn.size {
    @list == sewn[..index] + sewn[index + 1..]
  } else {
    @list == old @list
  }

  if @list.size == 1 or index >= @list.size { return }
  self = @taken_up(longest_cm)
  _ = @list.remove(index)
}
