// How tests move a stand, and a skirt on it, without the page.
import ../rules/cut { Fitted }
import ./cloth { Cloth }
import ./measure { Reading }
import ./turntable { Drive, Hand, Turntable, tick }

pub fn ticks_in(seconds: F64) -> Size { (seconds / tick).round().to_int_clamped() }

// Returns the stand as it was after each tick.
pub fn drive_for(edit stand: Turntable, drive: Drive, ticks: Size) -> ignorable List<Turntable> {
  stand.drive = drive
  List.filled_by(ticks, _ => {
    stand.advance()
    stand.hold_for(1)
    copy stand
  })
}

// A hand that has been still for too long to be only lingering.
pub fn steady_hand(aim: F64?) -> Drive {
  :held(Hand { aim, still_ticks: ticks_in(1.0), interrupted: :coast })
}

pub data Rig { cloth: Cloth, stand: Turntable = Turntable {} }

pub fn rig_for(fitted: Fitted) -> Rig { Rig { cloth: Cloth(fitted) } }

pub fn Rig.run(edit self, drive: Drive, seconds: F64) {
  for stand in drive_for(edit @stand, drive, ticks_in(seconds)) { @cloth.advance(stand) }
}

pub fn Rig.reading(self) -> Reading { measure.read(@cloth) }

pub fn spinning(fitted: Fitted, speed: F64 = 8.0) -> Rig {
  var rig = rig_for(fitted)
  rig.run(:motor(speed), 5.0)
  rig
}
