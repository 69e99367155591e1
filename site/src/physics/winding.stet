// Follows a hem, to find how far it runs on past its waist while the stand is still. Angles are in
// radians.
import ./turntable { Turntable }

// `lead` is the part of the twist that the hem made by running on. The rest is the waist leaving it
// behind, so a hem that was trailing when the stand stopped has to catch up before it winds on.
type Hem { angle: F64, lead: F64 = 0.0 }

// `furthest` is the hem's furthest lead in this standstill. It's counted from the first still
// moment, since a held stand is known to have stopped only some time later.
pub type Winding { last_seen: Hem? = none, pub readonly furthest: F64 = 0.0 }

pub fn Winding.new() -> Winding { Winding {} }

pub fn Winding.follow(edit self, stand: Turntable, twist: F64) {
  hem = hem_after(@last_seen, stand, twist)
  @furthest = if stand.is_still() { max(@furthest, hem.lead.abs()) } else { 0.0 }
  @last_seen = hem
}

fn hem_after(before: Hem?, stand: Turntable, twist: F64) -> Hem {
  angle = stand.angle + twist
  last = before else return Hem { angle }
  Hem { angle, lead: (last.lead + angle - last.angle).clamp(min(twist, 0.0), max(twist, 0.0)) }
}
