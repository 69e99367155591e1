// The tiers of a skirt, from the waist down, as the dancer chooses them.

pub const max_tiers = 4
pub const min_depth_cm = 8

// A longer skirt would drag on the stand's turntable.
pub const max_length_cm = 95

// How a ring of panels widens on the way down. `sweep` is the angle that the ring covers when it's
// laid flat, in thousandths of a radian. `kick` is extra width that comes only near the bottom, as
// a multiple of the depth.
pub table Shape | label: Str    | sweep: u16 | kick: u8 {
  rectangle     | "Rectangle"   | 0          | 0
  gore          | "Gore"        | 1571       | 0
  trumpet       | "Trumpet"     | 1000       | 4
  half_circle   | "Half circle" | 3142       | 0
  circle        | "Circle"      | 6284       | 0
  double_circle | "Two circles" | 12567      | 0
}

pub type Depth = Int where min_depth_cm <= it <= max_length_cm

// The length of a tier's top edge, as a percentage of the edge that it's sewn to.
pub type Fullness = Int where 40 <= it <= 250

pub data Tier { shape: Shape, depth_cm: Depth, fullness: Fullness = 100 }

pub data Tiers { list: List<Tier> }
  where 1 <= list.size <= max_tiers and length_of(list) <= max_length_cm

fn length_of(tiers: [Tier]) -> Int { tiers.sum(tier => Int(tier.depth_cm)) }

pub fn Tiers.of(take list: List<Tier>) -> Tiers? {
  if not (1 <= list.size <= max_tiers) or length_of(list) > max_length_cm { return none }
  Tiers { list }
}

pub fn Tiers.length_cm(self) -> Int { length_of(@list) }

// The deepest that a tier can be while the others stay as they are.
pub fn Tiers.room_for(self, index: Size) -> Int {
  require index < @list.size

  max_length_cm - @length_cm() + @list[index].depth_cm
}

// Replaces a tier, and shortens the new one if the skirt would otherwise be too long.
pub fn Tiers.set(edit self, index: Size, tier: Tier) {
  require index < @list.size
  claim never panics
  claim @list.size == old @list.size
  claim every other, was in old @list { other == index or @list[other] == was }
  claim @list[index].shape == tier.shape and @list[index].fullness == tier.fullness
  claim @list[index] == tier
    or (@list[index].depth_cm < tier.depth_cm and @length_cm() == max_length_cm)

  depth_cm = min(tier.depth_cm, @room_for(index))
  @list[index] = Tier { ..tier, depth_cm }
}

// Adds a gathered ruffle at the hem. If there's no room for it, the deepest tier gives some up.
pub fn Tiers.add_ruffle(edit self) {
  claim never panics
  claim @list.size == min(old @list.size + 1, max_tiers)

  // The tiers that were there stay as they were, but for any length that the new one needs.
  claim every index, was in old @list {
    now = @list[index]
    now.shape == was.shape
      and now.fullness == was.fullness
      and (now.depth_cm == was.depth_cm
        or (now.depth_cm < was.depth_cm and @length_cm() == max_length_cm))
  }

  if @list.size == max_tiers { return }
  ruffle = Tier { shape: :rectangle, depth_cm: 18, fullness: 160 }
  excess = @length_cm() + ruffle.depth_cm - max_length_cm
  if excess > 0 {
    deepest = @deepest()
    @list[deepest].depth_cm -= excess
  }

  @list.push(ruffle)
}

fn Tiers.deepest(self) -> Size {
  claim result < @list.size
  claim every tier in @list { tier.depth_cm <= @list[result].depth_cm }

  var deepest: Size = 0
  for index, tier in @list {
    if tier.depth_cm > @list[deepest].depth_cm { deepest = index }
  }

  deepest
}

// The only tier can't be removed.
pub fn Tiers.remove(edit self, index: Size) {
  claim never panics
  claim if old @list.size > 1 and index < old @list.size {
    @list == (old @list)[..index] + (old @list)[index + 1..]
  } else {
    @list == old @list
  }

  if @list.size > 1 and index < @list.size { _ = @list.remove(index) }
}
