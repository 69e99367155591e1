// Names what a skirt is doing.
import ./cloth { Cloth }
import ./measure { Reading }

pub type Manner = hanging | swaying | rippling | floating | belling | wrapping

pub fn manner_of(reading: Reading, cloth: Cloth) -> Manner {
  limit = 2.0 * (cloth.rows.map(row => row.reach).max() else panic("a skirt has rows"))
  close_width = max(0.6 * limit, 0.45 + 2.0 * cloth.form.hip_growth)
  if reading.twist.abs() > 0.7 and reading.width < close_width { return :wrapping }
  if reading.speed < 0.15 { return :hanging }
  if reading.width > 0.85 * limit and reading.waviness < 0.15 {
    return if reading.lift > 0.45 { :floating } else { :belling }
  }

  if reading.lift > 0.12 and reading.speed > 1.0 { :rippling } else { :swaying }
}
