// The panel in which a skirt is designed.
import widgets/tabs
import ../rules/cut { Fabric, Trim, panel_counts }
import ../rules/outfit { Dye, Print }
import ../rules/presets { Preset, preset_with }
import ./fitting { Fitting }
import ./naming { NameBox }
import ./tier_editor { TierEditor }
import ./wardrobe { Lane }

pub view Workroom() {
  <aside class="workroom" aria-label="Workroom">
    <Fitting/>
    <header>
      <tabs.Tabs
        id="skirts"
        aria-label="Skirt to work on"
        items={Lane.all}
        selected={wardrobe.selected}
        on.select={wardrobe.select(value)}
      >
        view label(lane) { "{lane.label} skirt" }
      </tabs.Tabs>
      <label>
        <input
          type="checkbox"
          role="switch"
          checked={wardrobe.is_comparing}
          on.change={wardrobe.compare(checked)}
        />
        "Show both"
      </label>
    </header>
    <tabs.Panel id="skirts">
      <NameBox key={wardrobe.selected}/>
      <Presets/>
      <TierEditor key={wardrobe.selected}/>
      <Fabrics/>
      <Trims/>
      <PanelCounts/>
      <Colors/>
    </tabs.Panel>
  </aside>
}

view Presets() {
  live worn = preset_with(wardrobe.outfit.cut)

  <section>
    <h2>"Start from a costume"</h2>
    <div class="choices five">
      for preset in Preset.all {
        <button aria-pressed={@worn == preset} on.click={wardrobe.wear(preset)}>
          {preset.label}
        </button>
      }
    </div>
    <p class="note">"Your browser’s Back button brings back what a costume replaced."</p>
  </section>
}

view Fabrics() {
  <section>
    <h2>"Fabric"</h2>
    <div class="choices">
      for fabric in Fabric.all {
        <button
          aria-pressed={wardrobe.outfit.cut.fabric == fabric}
          on.click={wardrobe.set_fabric(fabric)}
        >
          "{fabric.label} " <small>"{fabric.grams} g/m²"</small>
        </button>
      }
    </div>
  </section>
}

view Trims() {
  <section>
    <h2>"Hem trim"</h2>
    <div class="choices five">
      for trim in Trim.all {
        <button aria-pressed={wardrobe.outfit.cut.trim == trim} on.click={wardrobe.set_trim(trim)}>
          {trim.label}
        </button>
      }
    </div>
    <p class="note">{wardrobe.outfit.cut.trim.effect}</p>
  </section>
}

view PanelCounts() {
  <section>
    <h2>"Panels in each tier"</h2>
    <div class="choices five">
      for count in panel_counts {
        <button
          aria-label="{count} panels"
          aria-pressed={wardrobe.outfit.cut.panels == count}
          on.click={wardrobe.set_panels(count)}
        >
          "{count}"
        </button>
      }
    </div>
  </section>
}

view Colors() {
  live coloring = wardrobe.outfit.coloring

  <section>
    <h2>"Color"</h2>
    <div class="choices six">
      for dye in Dye.all {
        <button
          class="dye-{dye.name}"
          aria-label={dye.label}
          aria-pressed={@coloring.dye == dye}
          on.click={wardrobe.set_dye(dye)}
        >
          <span class="swatch"></span>
        </button>
      }
    </div>
    <div class="choices four">
      for print in Print.all {
        <button aria-pressed={@coloring.print == print} on.click={wardrobe.set_print(print)}>
          {print.label}
        </button>
      }
    </div>
  </section>
}
