// A picture of one flat panel.
import vectors { Vec2 }
import ../rules/cut { PanelCount }
import ../rules/flat { cutting_line }
import ../rules/pattern { Panel }

// The top left corner and the size of the smallest box round a line.
fn box_round(line: [Vec2<F64>]) -> (Vec2<F64>, Vec2<F64>) {
  var low = line[0], high = line[0]
  for point in line { (low, high) = (low.min(point), high.max(point)) }
  (low, high - low)
}

pub fn width_mm(panel: Panel, count: PanelCount) -> F64 {
  box_round(cutting_line(panel, count)).1.x
}

// The picture's units are millimeters.
pub view Piece(panel: Panel, count: PanelCount, ...svg) {
  live line = cutting_line(panel, count)
  live box = box_round(@line)

  <svg class="piece" viewBox="{@box.0.x} {@box.0.y} {@box.1.x} {@box.1.y}" aria-hidden="true" ...>
    <polygon points={@line.map(point => "{point.x.to_fixed(1)},{point.y.to_fixed(1)}").join(" ")}/>
  </svg>
}
