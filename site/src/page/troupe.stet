// Keeps the skirts on the stage in step with the wardrobe.
import ../physics/turntable { Turntable }
import ../rules/outfit { Skirt, are_sewn_alike }
import ../twirler { Twirler, dress }

pub unique type Troupe {
  pub readonly twirlers: List<Twirler> = [],
  pub readonly skirts: List<Skirt> = [],
  clearings: Int = 0,
}

pub fn Troupe.new() -> Troupe { Troupe {} }

// What a change leaves of the skirts on the stage. It's the same for both, since they can only be
// compared if they've been through the same spins.
type Kept =
  | everything  // At most their colors change.
  | motion      // They go on moving, but lose their outlines and their best figures.
  | nothing     // They're put on afresh.

fn Troupe.kept_for(self, skirts: [Skirt], clearings: Int) -> Kept {
  if are_sewn_alike(skirts, @skirts) {
    return if clearings == @clearings { :everything } else { :motion }
  }

  // A skirt whose rival has left the stage has no other to start level with.
  is_left_alone = @skirts.size == 2 and are_sewn_alike(skirts, @skirts[..1])
  if is_left_alone { :motion } else { :nothing }
}

// Returns whether anything changed.
pub fn Troupe.update(edit self, skirts: [Skirt], clearings: Int, stand: Turntable) -> Bool {
  if skirts == @skirts and clearings == @clearings { return false }

  kept = @kept_for(skirts, clearings)
  @twirlers.truncate(skirts.size)
  for place, edit twirler in @twirlers {
    match kept {
      :everything => twirler.recolor(skirts[place].coloring)
      :motion => {
        twirler.recolor(skirts[place].coloring)
        twirler.forget_best()
      }
      :nothing => twirler.change_into(skirts[place], stand)
    }
  }

  for newcomer in skirts[@twirlers.size..] { @twirlers.push(dress(newcomer, stand)) }
  @skirts = skirts
  @clearings = clearings
  true
}

pub fn Troupe.follow(edit self, motion: [Turntable]) {
  for edit twirler in @twirlers { twirler.follow(motion) }
}
