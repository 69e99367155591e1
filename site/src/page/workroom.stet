// The panel in which a skirt is designed.
import widgets/tabs
import ../rules/presets { Preset, preset_with }
import ./wardrobe { Lane }

pub view Workroom() {
  <aside class="workroom" aria-label="Workroom">
    <header>
      <tabs.Tabs
        id="skirts"
        aria-label="Skirt to work on"
        items={Lane.all}
        selected={wardrobe.selected}
        on.select={wardrobe.select(value)}
      >
        view label(lane) { "{lane.label} skirt" }
      </tabs.Tabs>
      <label>
        <input
          type="checkbox"
          role="switch"
          checked={wardrobe.is_comparing}
          on.change={wardrobe.compare(checked)}
        />
        "Show both"
      </label>
    </header>
    <tabs.Panel id="skirts">
      <Presets/>
    </tabs.Panel>
  </aside>
}

view Presets() {
  live worn = preset_with(wardrobe.outfit.cut)

  <section>
    <h2>"Start from a costume"</h2>
    <div class="choices five">
      for preset in Preset.all {
        <button aria-pressed={@worn == preset} on.click={wardrobe.wear(preset)}>
          {preset.label}
        </button>
      }
    </div>
  </section>
}
