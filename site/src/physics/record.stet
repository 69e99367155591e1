// Watches a skirt, names what it's doing, and remembers its best.
import ../rules/cut { Fitted }
import ../rules/grid { columns }
import ./cloth { Cloth }
import ./flare { is_allowed, never_wider_than_pattern_allows }
import ./form { Form, Point }
import ./measure { Reading }
import ./pose { Pose }
import ./turntable { Turntable }
import ./weave { waist_row }

pub type Manner = hanging | swaying | rippling | floating | belling | wrapping

// `limit` is the widest that the pattern allows.
fn manner_of(reading: Reading, limit: F64, form: Form) -> Manner {
  close_width = max(0.6 * limit, 0.45 + 2.0 * form.hip_growth)
  if reading.twist.abs() > 0.7 and reading.width < close_width { return :wrapping }
  if reading.speed < 0.15 { return :hanging }
  if reading.width > 0.85 * limit and reading.waviness < 0.15 {
    return if reading.lift > 0.45 { :floating } else { :belling }
  }

  if reading.lift > 0.12 and reading.speed > 1.0 { :rippling } else { :swaying }
}

// A pose, as its widest row and a few lines from the waist to the hem.
pub data Outline { rim: List<Point> = [], ribs: List<List<Point>> = [] }

pub spec fn Outline.is_allowed_by(self, fitted: Fitted) -> Bool {
  @rim.all(point => is_allowed(fitted, point))
    and every rib in @ribs { rib.all(point => is_allowed(fitted, point)) }
}

const rib_count = 24

fn outline_of(cloth: Cloth) -> Outline {
  claim result.is_allowed_by(cloth.fitted)

  proof never_wider_than_pattern_allows(cloth)
  pose = cloth.pose
  ribs = List.filled_by(rib_count, rib => {
    List.filled_by(pose.hem_row(), step => pose.at(waist_row + step, rib * columns / rib_count))
  })

  Outline { rim: measure.widest_row(pose), ribs }
}

// `wind` is the furthest that the hem has run on past the waist while the stand was at rest.
// It's none until the stand has stopped.
pub data Best { width: F64 = 0.0, height: F64 = 0.0, wind: F64? = none }

// `best` is none until the stand has turned.
pub data Report { manner: Manner = :hanging, width: F64 = 0.0, best: Best? = none }

// `lead` is the part of the twist that the hem made by running on. The rest is the waist leaving it
// behind, so a hem that was trailing when the stand stopped has to catch up before it winds on.
type Hem { angle: F64, lead: F64 = 0.0 }

fn hem_after(before: Hem?, stand: Turntable, twist: F64) -> Hem {
  angle = stand.angle + twist
  last = before else return Hem { angle }
  Hem { angle, lead: (last.lead + angle - last.angle).clamp(min(twist, 0.0), max(twist, 0.0)) }
}

pub type Record {
  pub readonly report: Report = Report {},
  pub readonly outline: Outline = Outline {},
  hem: Hem? = none,  // As it was at the last look.
  wound: F64 = 0.0,  // The hem's furthest lead in this standstill, which may not be a stop yet.
}

pub fn Record.new() -> Record { Record {} }

pub fn Record.forget_best(edit self) {
  claim @report.best is none and @outline.rim.is_empty() and @outline.ribs.is_empty()

  (@report.best, @outline) = (none, Outline {})
}

pub fn Record.observe(edit self, cloth: Cloth, stand: Turntable) {
  claim if (old @outline).is_allowed_by(cloth.fitted) { @outline.is_allowed_by(cloth.fitted) }

  // An outline stays in the air until the skirt is wider still.
  claim if old @report.best is some(best) and @report.width <= best.width {
    identical(@outline, old @outline)
  }

  claim if not (stand.is_still() or cloth.is_still_a_guess()) { @report.best is not none }

  // Winding is reported once a measured spin has come to rest, and nothing else changes it.
  claim if stand.is_at_rest() and old @report.best is not none and not cloth.is_still_a_guess() {
    @report.best?.wind is not none
  } else {
    identical(@report.best?.wind, old @report.best?.wind)
  }

  reading = measure.read(cloth)
  limit = 2.0 * (cloth.rows.map(row => row.reach).max() else panic("a skirt has rows"))
  (@report.manner, @report.width) = (manner_of(reading, limit, cloth.form), reading.width)

  hem = hem_after(@hem, stand, reading.twist)
  @wound = if stand.is_still() { max(@wound, hem.lead.abs()) } else { 0.0 }
  @hem = hem
  if cloth.is_still_a_guess() or (stand.is_still() and @report.best is none) { return }

  best = @report.best else Best {}
  if reading.width > best.width { @outline = outline_of(cloth) }
  @report.best = Best {
    width: max(best.width, reading.width),
    height: max(best.height, reading.height),
    wind: if stand.is_at_rest() { max(best.wind else 0.0, @wound) } else { best.wind },
  }
}
