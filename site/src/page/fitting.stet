// The controls for the dancer's size, which both skirts share.
import ../rules/measurements {
  Measurements, max_hips_cm, max_to_floor_cm, max_waist_cm, min_hips_cm, min_to_floor_cm,
  min_waist_cm,
}
import ./wardrobe

pub view Fitting() {
  <section class="fitting">
    <header>
      <h2>"Your measurements"</h2>
      <button class="small" on.click={wardrobe.restore_standard_size()}>"Standard size"</button>
    </header>
    <Tape
      label="Waist"
      least={min_waist_cm}
      most={max_waist_cm}
      cm={wardrobe.size.waist_cm}
      on.measure={wardrobe.set_size(wardrobe.size.with_waist(value))}
    />
    <Tape
      label="Hips"
      least={min_hips_cm}
      most={max_hips_cm}
      cm={wardrobe.size.hips_cm}
      on.measure={wardrobe.set_size(wardrobe.size.with_hips(value))}
    />
    <Tape
      label="Waist to floor"
      least={min_to_floor_cm}
      most={max_to_floor_cm}
      cm={wardrobe.size.to_floor_cm}
      on.measure={wardrobe.set_size(Measurements { ..wardrobe.size, to_floor_cm: value })}
    />
  </section>
}

view Tape(label: Str, least: Int, most: Int, cm: Int, on.measure: Int) {
  <label class="tape">
    {label}
    <input
      type="range"
      aria-label={label}
      min={least}
      max={most}
      value={cm}
      on.input={on.measure(value)}
    />
    <span>"{cm} cm"</span>
  </label>
}
