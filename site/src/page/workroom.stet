// The panel in which a skirt is designed.
import widgets/tabs
import ../rules/cut { Fabric, Trim, panel_counts }
import ../rules/outfit { Dye, Print }
import ../rules/presets { Preset, preset_with }
import ./choices { Choices }
import ./fitting { Fitting }
import ./naming { NameBox }
import ./tier_editor { TierEditor }
import ./wardrobe { Lane }

pub view Workroom() {
  <aside class="workroom" aria-label="Workroom">
    <Fitting/>
    <header>
      <tabs.Tabs
        id="skirts"
        aria-label="Skirt to work on"
        items={Lane.all}
        selected={wardrobe.selected}
        on.select={wardrobe.select(value)}
      >
        view label(lane) { "{lane.label} skirt" }
      </tabs.Tabs>
      <label>
        <input
          type="checkbox"
          role="switch"
          checked={wardrobe.is_comparing}
          on.change={wardrobe.compare(checked)}
        />
        "Show both"
      </label>
    </header>
    <tabs.Panel id="skirts">
      <NameBox key={wardrobe.selected}/>
      <Presets/>
      <TierEditor key={wardrobe.selected}/>
      <Fabrics/>
      <Trims/>
      <PanelCounts/>
      <Colors/>
    </tabs.Panel>
  </aside>
}

view Presets() {
  live worn = preset_with(wardrobe.outfit.cut)

  <section>
    <h2>"Start from a costume"</h2>
    <Choices
      class="choices five"
      items={Preset.all}
      chosen={@worn}
      on.choose={wardrobe.wear(value)}
    >
      view face(preset) { {preset.label} }
    </Choices>
    <p class="note">"Your browser’s Back button brings back what a costume replaced."</p>
  </section>
}

view Fabrics() {
  live worn = wardrobe.outfit.cut.fabric

  <section>
    <h2>"Fabric"</h2>
    <Choices
      class="choices"
      items={Fabric.all}
      chosen={@worn}
      on.choose={wardrobe.set_fabric(value)}
    >
      view face(fabric) { "{fabric.label} " <small>"{fabric.grams} g/m²"</small> }
    </Choices>
  </section>
}

view Trims() {
  live worn = wardrobe.outfit.cut.trim

  <section>
    <h2>"Hem trim"</h2>
    <Choices
      class="choices five"
      items={Trim.all}
      chosen={@worn}
      on.choose={wardrobe.set_trim(value)}
    >
      view face(trim) { {trim.label} }
    </Choices>
    <p class="note">{@worn.effect}</p>
  </section>
}

view PanelCounts() {
  <section>
    <h2>"Panels in each tier"</h2>
    <Choices
      class="choices five"
      items={panel_counts}
      chosen={wardrobe.outfit.cut.panels}
      spoken={panel_counts.map(count => "{count} panels")}
      on.choose={wardrobe.set_panels(value)}
    >
      view face(count) { "{count}" }
    </Choices>
  </section>
}

view Colors() {
  live coloring = wardrobe.outfit.coloring

  <section>
    <h2>"Color"</h2>
    <Choices
      class="choices six"
      items={Dye.all}
      chosen={@coloring.dye}
      spoken={Dye.all.map(dye => "{dye.label}")}
      on.choose={wardrobe.set_dye(value)}
    >
      view face(dye) { <span class="swatch dye-{dye.name}"></span> }
    </Choices>
    <Choices
      class="choices four"
      items={Print.all}
      chosen={@coloring.print}
      on.choose={wardrobe.set_print(value)}
    >
      view face(print) { {print.label} }
    </Choices>
  </section>
}
