// The dancer's size, in whole centimeters.

pub const min_waist_cm = 50
pub const max_waist_cm = 130
pub const min_hips_cm = 50
pub const max_hips_cm = 160
pub const min_to_floor_cm = 70
pub const max_to_floor_cm = 125

const max_hips_over_waist_cm = 45

// A longer skirt would drag on the stand's turntable.
const floor_clearance_cm = 13
pub const max_length_cm = max_to_floor_cm - floor_clearance_cm

pub type Waist = Int where min_waist_cm <= it <= max_waist_cm
pub type Hips = Int where min_hips_cm <= it <= max_hips_cm
pub type WaistToFloor = Int where min_to_floor_cm <= it <= max_to_floor_cm

// The length of the longest skirt at some size.
pub type Longest = Int where min_to_floor_cm - floor_clearance_cm <= it <= max_length_cm

pub data Measurements { waist_cm: Waist, hips_cm: Hips, to_floor_cm: WaistToFloor }
  where 0 <= hips_cm - waist_cm <= max_hips_over_waist_cm

pub const standard_size = Measurements { waist_cm: 67, hips_cm: 96, to_floor_cm: 108 }

pub fn Measurements.of(waist_cm: Int, hips_cm: Int, to_floor_cm: Int) -> Measurements? {
  claim never panics
  claim (result is not none)
    == (50 <= waist_cm <= 130
      and waist_cm <= hips_cm <= min(waist_cm + 45, 160)
      and 70 <= to_floor_cm <= 125)

  (waist, hips) = (try Waist.of(waist_cm), try Hips.of(hips_cm))
  if not (0 <= hips - waist <= max_hips_over_waist_cm) { return none }
  Measurements { waist_cm: waist, hips_cm: hips, to_floor_cm: try WaistToFloor.of(to_floor_cm) }
}

// The hips are carried along, but no further than they have to be.
pub fn Measurements.with_waist(self, waist_cm: Waist) -> Measurements {
  claim never panics
  claim result.waist_cm == waist_cm and result.to_floor_cm == @to_floor_cm
  claim every hips in waist_cm..=waist_cm + 45 {
    (result.hips_cm - @hips_cm).abs() <= (hips - @hips_cm).abs()
  }

  hips_cm = Int(@hips_cm).clamp(waist_cm, waist_cm + max_hips_over_waist_cm)
  Measurements { ..self, waist_cm, hips_cm }
}

// The waist is carried along in the same way.
pub fn Measurements.with_hips(self, hips_cm: Hips) -> Measurements {
  claim never panics
  claim result.hips_cm == hips_cm and result.to_floor_cm == @to_floor_cm
  claim every waist in hips_cm - 45..=hips_cm {
    (result.waist_cm - @waist_cm).abs() <= (waist - @waist_cm).abs()
  }

  waist_cm = Int(@waist_cm).clamp(hips_cm - max_hips_over_waist_cm, hips_cm)
  Measurements { ..self, waist_cm, hips_cm }
}

pub fn Measurements.longest_skirt_cm(self) -> Longest { @to_floor_cm - floor_clearance_cm }
