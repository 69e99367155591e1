// Names what a skirt is doing. The thresholds choose only a word, and change no figure or motion.
// None is a law of cloth, so each says which skirts it tells apart. Costumes are given at the
// standard size, and in a spin at 70 rpm.
import ./cloth { Cloth }
import ./measure { Reading }

pub type Manner = hanging | swaying | rippling | floating | belling | wrapping

// This is 40 degrees. A flying hem can trail by more, as Flamenco's does, so a skirt wraps only if
// it's also close to the form.
const wrapped_twist = 0.7

// Close is under this share of what the pattern allows. A narrow skirt may never get so far in, so
// any that's under this many meters is close too, which is the standard hips and a few folds.
const close_share = 0.6
const close_width = 0.45

// A hem that's slower than this many meters a second is hanging. Any skirt has slowed to that
// before the page stops moving it.
const hanging_speed = 0.15

// A skirt is open once it has this share of what its pattern allows. Every costume gets there but
// Bubble, which its band holds in.
const open_share = 0.85

// Swing's hem is 5% longer than its circle, and is smooth. Ballroom's is 37% longer, in waves.
const smooth_waviness = 0.15

// Of the open and smooth skirts, Swing's hem rises by 69% and floats, and Prairie's by 40% and
// bells out.
const floating_lift = 0.45

// Ripples take both lift and speed. Horsehair lifts Ballroom's hem by 11% even as it hangs, and a
// hem that's under a meter a second is only swinging to and fro.
const rippling_lift = 0.12
const rippling_speed = 1.0

pub fn manner_of(reading: Reading, cloth: Cloth) -> Manner {
  Reading { width, lift, twist, waviness, speed, .. } = reading
  allowed = 2.0 * (cloth.rows.map(row => row.reach).max() else panic("a skirt has rows"))
  is_close = width < max(close_share * allowed, close_width + 2.0 * cloth.form.hip_growth)
  if twist.abs() > wrapped_twist and is_close { return :wrapping }
  if speed < hanging_speed { return :hanging }
  if width > open_share * allowed and waviness < smooth_waviness {
    return if lift > floating_lift { :floating } else { :belling }
  }

  if lift > rippling_lift and speed > rippling_speed { :rippling } else { :swaying }
}
