// Keeps the skirts on the stage in step with the wardrobe.
import ../physics/turntable { Turntable }
import ../rules/outfit { Skirt }
import ../twirler { Twirler, dress }

pub unique type Troupe {
  pub readonly twirlers: List<Twirler> = [],
  pub readonly skirts: List<Skirt> = [],
  clearings: Int = 0,
}

pub fn Troupe.new() -> Troupe { Troupe {} }

// Returns whether anything changed. A new cut or size starts both skirts over, since they can only
// be compared if they've been through the same spins.
pub fn Troupe.update(edit self, skirts: [Skirt], clearings: Int, stand: Turntable) -> Bool {
  if skirts == @skirts and clearings == @clearings { return false }

  is_recut = skirts.map(skirt => skirt.fitted) != @skirts.map(skirt => skirt.fitted)
  @twirlers.truncate(skirts.size)
  for lane, skirt in skirts {
    if lane == @twirlers.size { @twirlers.push(dress(skirt, stand)) }
    has_new_rival = is_recut and skirts.size > 1 and @skirts.get(lane)?.fitted == skirt.fitted
    if has_new_rival { @twirlers[lane].start_over(stand) }
    @twirlers[lane].change_into(skirt, stand)
  }

  if is_recut or clearings != @clearings {
    for edit twirler in @twirlers { twirler.forget_best() }
  }

  @skirts = skirts
  @clearings = clearings
  true
}

pub fn Troupe.follow(edit self, motion: [Turntable]) {
  for edit twirler in @twirlers { twirler.follow(motion) }
}
