// A skirt on its form. This is the page's heavy work, so it runs as WebAssembly, and the page holds
// only a handle to it.
import ./physics/cloth { Cloth }
import ./physics/form { Point }
import ./physics/turntable { Turntable }
import ./picture/camera { Camera }
import ./picture/mannequin
import ./picture/raster { Sprite }
import ./picture/skirt { surface_of }
import ./picture/surface { raster_for }
import ./picture/textile { Textile, finish_of }
import ./rules/cut { Cut }
import ./rules/outfit { Coloring }

pub unique type Twirler { cut: Cut, cloth: Cloth, angle: F64 }

export fn dress(cut: Cut, stand: Turntable) -> Twirler {
  Twirler { cut, cloth: Cloth(cut, stand.angle), angle: stand.angle }
}

// `motion` has the stand after each tick.
export fn Twirler.follow(edit self, motion: [Turntable]) {
  for stand in motion {
    @cloth.advance(stand)
    @angle = stand.angle
  }
}

export fn Twirler.picture(self, coloring: Coloring, camera: Camera) -> Sprite {
  var surfaces = mannequin.surfaces(@angle)
  surfaces.insert(0, surface_of(@cloth))
  var raster = raster_for(surfaces, camera)

  textile = Textile(@cloth, @cut.trim, coloring)
  surfaces[0].draw(
    edit raster,
    camera,
    finish_of(@cut.fabric),
    (around, drop) => textile.color_at(around, drop),
  )

  hem = @hem()
  hem_height = hem.sum(point => point.y) / F64(hem.size)
  for part in surfaces[1..] { mannequin.draw(part, edit raster, camera, hem_height) }
  raster.finish()
}

export fn Twirler.hem(self) -> List<Point> { @cloth.pose.row(@cloth.pose.hem_row()) }
