// The flat pieces of each skirt, and a table that compares the two.
import fields
import extra/data_table
import ../physics/record { Best }
import ../rules/cut { Fitted }
import ../rules/pattern { Pattern, draft, grams }
import ../rules/seams { seams_of }
import ./piece { Piece, width_mm }
import ./results
import ./tier_editor { TakenUp }
import ./wardrobe { Lane }
import ./wording { instruction, length, measured }

pub view CuttingTable() {
  <section class="cutting-table">
    <h2>"On the cutting table"</h2>
    <p class="note">
      "These are the pieces below the waistband, all to one scale, with no seam allowances."
    </p>
    <div class="patterns">
      for lane in wardrobe.lanes key lane.name { <Pieces lane={lane}/> }
    </div>
    <Comparison/>
  </section>
}

// The table is three meters wide, unless a piece needs more.
live table_mm =
  wardrobe.shown.map(skirt => max(widest_piece(draft(skirt.fitted)), 3000.0)).max() else 3000.0

fn widest_piece(pattern: Pattern) -> F64 {
  pattern.tiers().map(panel => width_mm(panel, pattern.count)).max() else 0.0
}

view Pieces(lane: Lane) {
  live skirt = wardrobe.skirts[Int(lane)]
  live pattern = draft(@skirt.fitted)

  <div class="pattern dye-{@skirt.coloring.dye.name}">
    <h3><bdi>{wardrobe.name_in(lane)}</bdi></h3>
    <TakenUp lane={lane}/>
    for index, panel in @pattern.tiers() key index {
      percent = 100.0 * width_mm(panel, @pattern.count) / @table_mm
      <p class="note">{instruction(panel, @pattern)}</p>
      <div class="pieces">
        for _ in 0..@pattern.count {
          <Piece panel={panel} count={@pattern.count} style.width="{percent}%"/>
        }
      </div>
    }
  </div>
}

data Line { measure: Text, first: Text, second: Text }
pub Line is fields.Fields

// Each measure comes with its name.
fn measures_of_cut(fitted: Fitted) -> List<(Text, Text)> {
  pattern = draft(fitted)
  [
    ("Cloth", "{pattern.square_meters().to_fixed(1)} m² of {fitted.cut.fabric.name}"),
    ("Weight, with its trim", "{grams(fitted).round().to_int_clamped().with_commas()} g"),
    ("Hem to finish", length(pattern.hem_mm())),
    ("Seams, with the waistband’s", "{seams_of(pattern).size}"),
  ]
}

fn measures_of_twirl(best: Best?) -> List<(Text, Text)> {
  [
    ("Widest flare", best.map(it => measured(it.width)) else "–"),
    ("Highest hem, from the turntable", best.map(it => measured(it.height)) else "–"),
    (
      "Wound on after a stop",
      (best?.wind).map(wind => "{wind.to_degrees().to_fixed(0)}°") else "–",
    ),
  ]
}

// The table catches up a few times a second, since redrawing it for each frame slows the twirl.
var last_read = results.latest
live bests = @last_read.reports_on(wardrobe.shown).map(report => report.best)

task follow_results {
  loop {
    await until @last_read != results.latest
    @last_read = results.latest
    await sleep(300ms)
  }
}

view Comparison() {
  live of_cuts = wardrobe.shown.map(skirt => measures_of_cut(skirt.fitted))
  live sides = List.filled_by(@of_cuts.size, place => {
    @of_cuts[place] + measures_of_twirl(@bests.get(place) else none)
  })

  live lines = List.filled_by(@sides[0].size, line => Line {
    measure: @sides[0][line].0,
    first: @sides[0][line].1,
    second: @sides[@sides.size - 1][line].1,
  })

  live columns = [
    data_table.column("measure", "Measure", sortable: false),
    data_table.column("first", wardrobe.name_in(wardrobe.lanes[0]), sortable: false),
    data_table.column(
      "second",
      wardrobe.name_in(:right),
      sortable: false,
      hidden: not wardrobe.is_comparing,
    ),
  ]
  live table = data_table.table(@lines, line => line.measure, @columns, is_paged: false)

  <data_table.Table table={@table} label="The skirts compared" cards={false}/>
  <p class="note">
    "A width is measured through the middle of the folds. The motion is a simulation, so trust it "
    "to compare two cuts more than to predict a real one."
  </p>
}
