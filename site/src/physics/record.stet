// Watches a skirt, and remembers its best. `Turntable.is_at_rest` says what counts as a stop.
import ../rules/cut { Fitted }
import ../rules/grid { columns }
import ./cloth { Cloth }
import ./flare { is_allowed, never_wider_than_pattern_allows }
import ./form { Point }
import ./manner { Manner, manner_of }
import ./measure { Reading }
import ./turntable { Turntable }
import ./weave { waist_row }
import ./winding { Winding }

// A pose, as its widest row and a few lines from the waist to the hem.
pub data Outline { rim: List<Point> = [], ribs: List<List<Point>> = [] }

pub spec fn Outline.is_allowed_by(self, fitted: Fitted) -> Bool {
  @rim.all(point => is_allowed(fitted, point))
    and every rib in @ribs { rib.all(point => is_allowed(fitted, point)) }
}

const rib_count = 24

fn outline_of(cloth: Cloth) -> Outline {
  claim result.is_allowed_by(cloth.fitted)

  proof never_wider_than_pattern_allows(cloth)
  pose = cloth.pose
  ribs = List.filled_by(rib_count, rib => {
    List.filled_by(pose.hem_row(), step => pose.at(waist_row + step, rib * columns / rib_count))
  })

  Outline { rim: measure.widest_row(pose), ribs }
}

// `wind` is the furthest that the hem has run on past the waist while the stand was at rest.
// It's none until the stand has stopped.
pub data Best { width: F64 = 0.0, height: F64 = 0.0, wind: F64? = none }

fn Best.add_flare(edit self, reading: Reading) {
  (@width, @height) = (max(@width, reading.width), max(@height, reading.height))
}

fn Best.add_stop(edit self, winding: Winding) { @wind = max(@wind else 0.0, winding.furthest) }

// `best` is none until the stand has turned.
pub data Report { manner: Manner = :hanging, width: F64 = 0.0, best: Best? = none }

pub type Record {
  pub readonly report: Report = Report {},
  pub readonly outline: Outline = Outline {},
  winding: Winding = Winding(),
}

pub fn Record.new() -> Record { Record {} }

pub fn Record.forget_best(edit self) {
  claim @report.best is none and @outline.rim.is_empty() and @outline.ribs.is_empty()

  (@report.best, @outline) = (none, Outline {})
}

pub fn Record.observe(edit self, cloth: Cloth, stand: Turntable) {
  claim if (old @outline).is_allowed_by(cloth.fitted) { @outline.is_allowed_by(cloth.fitted) }

  // An outline stays in the air until the skirt is wider still.
  claim if old @report.best is some(best) and @report.width <= best.width {
    identical(@outline, old @outline)
  }

  claim if not (stand.is_still() or cloth.is_still_a_guess()) { @report.best is not none }

  // Winding is reported once a measured spin has come to rest, and nothing else changes it.
  claim if stand.is_at_rest() and old @report.best is not none and not cloth.is_still_a_guess() {
    @report.best?.wind is not none
  } else {
    identical(@report.best?.wind, old @report.best?.wind)
  }

  reading = measure.read(cloth)
  (@report.manner, @report.width) = (manner_of(reading, cloth), reading.width)
  @winding.follow(stand, reading.twist)

  has_spun = @report.best is not none or not stand.is_still()
  if cloth.is_still_a_guess() or not has_spun { return }

  var best = @report.best else Best {}
  if reading.width > best.width { @outline = outline_of(cloth) }
  best.add_flare(reading)
  if stand.is_at_rest() { best.add_stop(@winding) }
  @report.best = best
}
