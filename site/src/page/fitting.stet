// The controls for the dancer's size, which both skirts share.
import ../rules/measurements {
  Measurements, max_hips_cm, max_to_floor_cm, max_waist_cm, min_hips_cm, min_to_floor_cm,
  min_waist_cm,
}
import ./slider { Slider }
import ./wardrobe

pub view Fitting() {
  <section class="fitting">
    <header>
      <h2>"Your measurements"</h2>
      <button class="small" on.click={wardrobe.restore_standard_size()}>"Standard size"</button>
    </header>
    <Slider
      class="tape"
      caption="Waist"
      least={min_waist_cm}
      most={max_waist_cm}
      setting={wardrobe.size.waist_cm}
      figure="{wardrobe.size.waist_cm} cm"
      on.slide={wardrobe.set_size(wardrobe.size.with_waist(value))}
    />
    <Slider
      class="tape"
      caption="Hips"
      least={min_hips_cm}
      most={max_hips_cm}
      setting={wardrobe.size.hips_cm}
      figure="{wardrobe.size.hips_cm} cm"
      on.slide={wardrobe.set_size(wardrobe.size.with_hips(value))}
    />
    <Slider
      class="tape"
      caption="Waist to floor"
      least={min_to_floor_cm}
      most={max_to_floor_cm}
      setting={wardrobe.size.to_floor_cm}
      figure="{wardrobe.size.to_floor_cm} cm"
      on.slide={wardrobe.set_size(Measurements { ..wardrobe.size, to_floor_cm: value })}
    />
  </section>
}
