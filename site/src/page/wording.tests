import ../physics/weave { sew }
import ../rules/cut { PanelCount }
import ../rules/flat { flat_point }
import ../rules/grid { columns }
import ../rules/samples { AnyCut }

// Reads an instruction as a dancer would, and returns its top and bottom in millimeters.
fn edges_in(text: Str) -> (F64, F64) {
  [_, top, bottom] = text.split_text(", ").list() else panic("an instruction has three parts")
  edges = [top, bottom].map(part => part.cut(' ').0.to_float() else panic("that isn't a number"))
  (10.0 * edges[0], 10.0 * edges[1])
}

// Runs a tape across a flat piece, `down` from its top.
fn taped_mm(panel: Panel, count: PanelCount, down: Int) -> F64 {
  points = List.filled_by(1001, step => flat_point(panel, count, F64(step) / 1000.0, down))
  List.filled_by(1000, step => (points[step + 1] - points[step]).length()).sum()
}

test "pieces that are cut as the page says are those that are sewn, and fit their seams" (
  sample: AnyCut,
) {
  set_time_limit(120s)
  (pattern, weave) = (draft(sample.fitted()), sew(sample.fitted()))
  count = F64(pattern.count)
  girths = weave.grid.seam_rows[1..].map(row => 1000.0 * weave.rows[row].pitch * F64(columns))

  // A seam is as long as its shorter edge, and the first is at the waistband.
  var above = count * (10.0 * F64(sample.size.waist_cm) / count).ceil()
  for tier, panel in pattern.tiers() {
    (top, bottom) = edges_in(instruction(panel, pattern))
    expect top.is_near(taped_mm(panel, pattern.count, 0), 0.05)
    expect bottom.is_near(taped_mm(panel, pattern.count, panel.depth), 0.05)
    expect min(above, top * count).is_near(girths[tier], 0.05)
    above = bottom * count
  }

  expect above.is_near(girths[girths.size - 1], 0.05)
}
