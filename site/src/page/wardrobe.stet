// The dancer's size, her two outfits, and which of them is being worked on. The size and the
// outfits are kept only in the page's address, so a reload, a link and Back all bring them
// back.
import router
import web
import widgets/toasts
import ../rules/cut { Fabric, PanelCount, Trim }
import ../rules/given_name { GivenName }
import ../rules/link
import ../rules/measurements { Measurements, standard_size }
import ../rules/names { names_of, usual_names_of }
import ../rules/outfit { Dye, Outfit, Print, Skirt }
import ../rules/presets { Preset, preset_with }
import ../rules/tiers { Depth, Fullness, Shape }

// The left form or the right, whether or not it's shown.
pub table Lane | label: Str | usual: Preset | name_key: Str {
  left         | "Left"     | :swing        | "left_name"
  right        | "Right"    | :ballroom     | "right_name"
}

pub var selected = Lane.left
pub var is_comparing = true

pub live size = link.parse_size(router.query("size") else "") else standard_size

pub live outfits: List<Outfit> = Lane.all.map(lane => {
  name = router.query(lane.name_key) else ""
  link.read_outfit(router.query(lane.name), name, lane.usual.outfit())
})

// The outfits are as the dancer chose them, and these are as they're sewn.
pub live skirts: List<Skirt> = @outfits.map(outfit => outfit.sewn_for(@size))

// Those that are on the stage. A position in either of these two lists is called a place.
pub live lanes: List<Lane> = Lane.all.filter(lane => @is_comparing or lane == @selected)
pub live shown: List<Skirt> = @lanes.map(lane => @skirts[Int(lane)])
pub live outfit = @outfits[Int(@selected)]
pub live skirt = @skirts[Int(@selected)]
pub live usual_name = usual_names_of(@outfits[0].cut, @outfits[1].cut)[Int(@selected)]
pub live longest_cm = @size.longest_skirt_cm()

pub fn name_in(lane: Lane) -> Text { names_of(@outfits[0], @outfits[1])[Int(lane)] }

pub fn taken_up_cm(lane: Lane) -> Int {
  @outfits[Int(lane)].cut.tiers.length_cm() - @skirts[Int(lane)].fitted.cut.tiers.length_cm()
}

pub fn select(lane: Lane) { @selected = lane }

pub fn compare(is_on: Bool) { @is_comparing = is_on }

pub fn address_of(both: [Outfit], worn_by: Measurements) -> Href {
  var address: Href = "?left={link.write(both[0])}&right={link.write(both[1])}"
  for lane in Lane.all {
    worn = both[Int(lane)]
    if worn.is_named() {
      address = web.with_query_param(address, lane.name_key, worn.name.text)
    }
  }

  // The size comes last, since a link that's sent in a message can lose a period at its end.
  web.with_query_param(address, "size", link.write_size(worn_by))
}

// The address of the page with `worn` on one form, and the other as it is.
fn address_with(lane: Lane, worn: Outfit) -> Href {
  var both = copy @outfits
  both[Int(lane)] = worn
  address_of(both, @size)
}

pub fn set_size(new_size: Measurements) { router.replace(address_of(@outfits, new_size)) }

// This changes all three measurements, so it's a step that the browser's Back undoes.
pub fn restore_standard_size() {
  if @size != standard_size { router.step(address_of(@outfits, standard_size)) }
}

// Changes one setting, which its own control can change back.
fn adjust(change: fn(edit Outfit)) {
  var adjusted = copy @outfit
  change(edit adjusted)
  router.replace(address_with(@selected, adjusted))
}

// Changes several settings at once, so it's a step that the browser's Back undoes.
fn remake(lane: Lane, change: fn(edit Outfit)) {
  var remade = copy @outfits[Int(lane)]
  change(edit remade)
  if remade != @outfits[Int(lane)] { router.step(address_with(lane, remade)) }
}

pub action wear(preset: Preset) {
  overlap if running

  (lane, replaced) = (@selected, copy @outfit)
  remake(lane, worn => worn = preset.outfit())
  if preset_with(replaced.cut) is not none and not replaced.is_named() { return }
  if await toasts.show_with_button("{preset.label} has replaced your cut.", "Undo") {
    remake(lane, worn => worn = replaced)
  }
}

pub fn add_tier() {
  remake(@selected, worn => worn.cut.tiers.add_ruffle(@longest_cm))
}

pub fn remove_tier(index: Size) {
  remake(@selected, worn => worn.cut.tiers.remove(index, @longest_cm))
}

pub fn restyle_tier(index: Size, shape: Shape, fullness: Fullness) {
  adjust(worn => worn.cut.tiers.restyle(index, shape, fullness))
}

pub fn set_depth(index: Size, depth_cm: Depth) {
  adjust(worn => worn.cut.tiers.set_depth(index, depth_cm, @longest_cm))
}

pub fn set_name(name: GivenName) { adjust(worn => worn.name = name) }

pub fn set_panels(panels: PanelCount) { adjust(worn => worn.cut.panels = panels) }

pub fn set_fabric(fabric: Fabric) { adjust(worn => worn.cut.fabric = fabric) }

pub fn set_trim(trim: Trim) { adjust(worn => worn.cut.trim = trim) }

pub fn set_dye(dye: Dye) { adjust(worn => worn.coloring.dye = dye) }

pub fn set_print(print: Print) { adjust(worn => worn.coloring.print = print) }
