// Keeps the skirts on the stage in step with the wardrobe.
import ../physics/turntable { Turntable }
import ../rules/outfit { Outfit }
import ../twirler { Twirler, dress }

pub unique type Troupe {
  pub readonly twirlers: List<Twirler> = [],
  pub readonly outfits: List<Outfit> = [],
  clearings: Int = 0,
}

pub fn Troupe.new() -> Troupe { Troupe {} }

// Returns whether anything changed. A new cut starts both skirts over, since they can only be
// compared if they've been through the same spins.
pub fn Troupe.update(edit self, outfits: [Outfit], clearings: Int, stand: Turntable) -> Bool {
  if outfits == @outfits and clearings == @clearings { return false }

  is_recut = outfits.map(outfit => outfit.cut) != @outfits.map(outfit => outfit.cut)
  @twirlers.truncate(outfits.size)
  for lane, outfit in outfits {
    if lane == @twirlers.size { @twirlers.push(dress(outfit, stand)) }
    has_new_rival = is_recut and outfits.size > 1 and @outfits.get(lane)?.cut == outfit.cut
    if has_new_rival { @twirlers[lane].start_over(stand) }
    @twirlers[lane].change_into(outfit, stand)
  }

  if is_recut or clearings != @clearings {
    for edit twirler in @twirlers { twirler.forget_best() }
  }

  @outfits = outfits
  @clearings = clearings
  true
}

pub fn Troupe.follow(edit self, motion: [Turntable]) {
  for edit twirler in @twirlers { twirler.follow(motion) }
}
