// The controls for a skirt's tiers, which show the lengths as they're sewn.
import icons { Icon }
import ../rules/pattern { Panel }
import ../rules/tiers { Shape, Tier, max_fullness, max_tiers, min_depth_cm, min_fullness }
import ./choices { Choices }
import ./piece { Piece }
import ./slider { Slider }
import ./wardrobe { Lane }
import ./wording

pub view TierEditor() {
  live tiers = wardrobe.skirt.fitted.cut.tiers

  <section class="tiers" tabindex="-1">
    <h2>
      "Tiers " <small>"{@tiers.length_cm()} cm long, of at most {wardrobe.longest_cm}"</small>
    </h2>
    <TakenUp lane={wardrobe.selected}/>
    for index, tier in @tiers.list key index { <TierCard index={index} tier={tier}/> }
    <button disabled={@tiers.list.size == max_tiers} on.click={wardrobe.add_tier()}>
      <Icon name={icons.plus}/>"Add a tier"
    </button>
  </section>
}

pub view TakenUp(lane: Lane) {
  live cm = wardrobe.taken_up_cm(lane)

  if @cm > 0 {
    <p class="note taken-up">"Taken up by {@cm} cm to clear the floor."</p>
  }
}

view TierCard(index: Size, tier: Tier) {
  live cut = wardrobe.skirt.fitted.cut
  live number = index + 1

  if index >= @cut.tiers.list.size { return }
  <div class="tier" role="group" aria-label="Tier {@number}">
    if @cut.tiers.list.size > 1 {
      <header>
        <h3>"Tier {@number}"</h3>
        <button
          class="ghost icon small"
          aria-label="Remove tier {@number}"
          on.click={wardrobe.remove_tier(index)}
        >
          <Icon name={icons.x}/>
        </button>
      </header>
    }
    <Choices
      class="choices shapes"
      items={Shape.all}
      chosen={tier.shape}
      spoken={Shape.all.map(shape => "{shape.label} for tier {@number}")}
      on.choose={wardrobe.restyle_tier(index, value, tier.fullness)}
    >
      view face(shape) {
        <Piece panel={Panel { shape, top: 170, depth: 400 }} count={6}/>
        <span>{shape.label}</span>
      }
    </Choices>
    <Slider
      class="slider"
      caption="Length"
      spoken="Length of tier {@number}"
      least={min_depth_cm}
      most={@cut.tiers.room_for(index, wardrobe.longest_cm)}
      setting={tier.depth_cm}
      figure="{tier.depth_cm} cm"
      on.slide={wardrobe.set_depth(index, value)}
    />
    <Slider
      class="slider"
      caption="Gather"
      spoken="Gather of tier {@number}"
      least={min_fullness}
      most={max_fullness}
      step={5}
      setting={tier.fullness}
      figure="× {(F64(tier.fullness) / 100.0).to_fixed(2)}"
      on.slide={wardrobe.restyle_tier(index, tier.shape, value)}
    />
    <p class="note seam">{wording.seam_above(wardrobe.skirt.fitted, index)}</p>
  </div>
}
