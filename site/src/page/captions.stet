// The words and figures under each form.
import ../physics/manner { Manner }
import ../physics/record { Report }
import ../rules/pattern { draft }
import ../rules/reach { widest_mm }
import ./results
import ./wardrobe { Lane }
import ./wording { centimeters, measured }

table describe(manner: Manner) -> Str {
  :hanging  => "hangs"
  :swaying  => "sways"
  :rippling => "ripples"
  :floating => "floats"
  :belling  => "bells out"
  :wrapping => "wraps"
}

pub view Captions() {
  <div class="captions">
    for place, lane in wardrobe.lanes key place {
      <Caption lane={lane} report={results.reports.get(place) else Report {}}/>
    }
  </div>
}

view Caption(lane: Lane, report: Report) {
  live name = wardrobe.name_in(lane)
  live skirt = wardrobe.skirts[Int(lane)]
  live limit_mm = widest_mm(draft(@skirt.fitted))
  live widest = report.best?.width

  percent_a_meter = 100_000.0 / F64(@limit_mm)

  <div class="caption dye-{@skirt.coloring.dye.name}">
    <h2>
      <span><bdi>{@name}</bdi> " " <em>{describe(report.manner)}</em></span>
      <span class="room" data-name={@name} data-manner={describe(:belling)}></span>
    </h2>
    <div class="gauge">
      <div style.width="{(@widest else 0.0) * percent_a_meter}%"></div>
      <div style.width="{report.width * percent_a_meter}%"></div>
    </div>
    <dl>
      <div><dt>"Now"</dt><dd class="now">{measured(report.width)}</dd></div>
      <div><dt>"Widest"</dt><dd class="widest">{@widest.map(measured) else "–"}</dd></div>
      <div><dt>"Pattern allows"</dt><dd class="limit">{centimeters(@limit_mm)}</dd></div>
    </dl>
  </div>
}
