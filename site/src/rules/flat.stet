// The shape of a panel as it lies on the cutting table.
import vectors { Vec2, vec2 }
import ./cut { PanelCount }
import ./pattern { Panel }

// A point of a panel, in millimeters from the middle of its top edge. `across` runs from 0 at the
// left edge to 1 at the right. The top and the bottom are arcs round one center, and a trumpet's
// sides are hollowed out between them.
pub fn flat_point(panel: Panel, count: PanelCount, across: F64, down: Int) -> Vec2<F64> {
  along_arc = (across - 0.5) * F64(panel.width_at(count, down))
  widening = panel.bottom(count) - panel.top
  if widening == 0 { return vec2(along_arc, F64(down)) }

  radius = F64(panel.top * panel.depth) / F64(widening) + F64(down)
  angle = along_arc / radius
  vec2(radius * angle.sin(), F64(down) - radius * (1.0 - angle.cos()))
}

const points_per_edge = 16

// The line to cut along, clockwise from the top left corner.
pub fn cutting_line(panel: Panel, count: PanelCount) -> List<Vec2<F64>> {
  List.filled_by(4 * points_per_edge, index => {
    step = index % points_per_edge
    (across, down) = (F64(step) / F64(points_per_edge), panel.depth * step / points_per_edge)
    match index / points_per_edge {
      0 => flat_point(panel, count, across, 0)
      1 => flat_point(panel, count, 1.0, down)
      2 => flat_point(panel, count, 1.0 - across, panel.depth)
      else => flat_point(panel, count, 0.0, panel.depth - down)
    }
  })
}
