// A skirt on its form. This is the page's heavy work, so it runs as WebAssembly, and the page holds
// only a handle to it.
import ./physics/cloth { Cloth }
import ./physics/form { Point }
import ./physics/record { Outline, Record, Report }
import ./physics/turntable { Turntable }
import ./picture/camera { Camera }
import ./picture/mannequin
import ./picture/raster { Sprite }
import ./picture/skirt { surface_of }
import ./picture/surface { raster_for }
import ./picture/textile { finish_of, texture_of }
import ./picture/texture { Texture }
import ./rules/cut { Fitted }
import ./rules/outfit { Coloring, Skirt }

const ticks_per_look = 10

pub unique type Twirler {
  skirt: Skirt,
  cloth: Cloth,
  angle: F64,
  record: Record,
  skirt_texture: Texture,
  form_texture: Texture,
}
  // The cloth is sewn from the skirt's cut, and no outline is left from a wider one.
  claim @cloth.fitted == @skirt.fitted
  claim @record.outline.is_allowed_by(@skirt.fitted)

export fn dress(skirt: Skirt, stand: Turntable) -> Twirler {
  claim result.skirt == skirt

  (cloth, record) = sew_afresh(skirt.fitted, stand)
  skirt_texture = texture_of(cloth, skirt.fitted.cut.trim, skirt.coloring)
  Twirler {
    skirt,
    cloth,
    angle: stand.angle,
    record,
    skirt_texture,
    form_texture: mannequin.covering(skirt.fitted.size),
  }
}

// The skirt is put on afresh, with nothing measured, even if it's the one that's being worn.
export fn Twirler.change_into(edit self, skirt: Skirt, stand: Turntable) {
  claim @skirt == skirt

  (@cloth, @record) = sew_afresh(skirt.fitted, stand)
  if skirt == @skirt { return }
  @skirt_texture = texture_of(@cloth, skirt.fitted.cut.trim, skirt.coloring)
  @form_texture = mannequin.covering(skirt.fitted.size)
  @skirt = skirt
}

// The cloth goes on moving as it was.
export fn Twirler.recolor(edit self, coloring: Coloring) {
  claim @skirt == Skirt { ..old @skirt, coloring }

  if coloring == @skirt.coloring { return }
  @skirt_texture = texture_of(@cloth, @skirt.fitted.cut.trim, coloring)
  @skirt.coloring = coloring
}

fn sew_afresh(fitted: Fitted, stand: Turntable) -> (Cloth, Record) {
  claim result.0.fitted == fitted and result.1.outline.is_allowed_by(fitted)

  cloth = Cloth(fitted, stand)
  var record = Record()
  record.observe(cloth, stand)
  (cloth, record)
}

// `motion` has the stand after each tick.
export fn Twirler.follow(edit self, motion: [Turntable]) {
  for moment in motion.chunks(ticks_per_look) {
    for stand in moment { @cloth.advance(stand) }
    stand = moment[moment.size - 1]
    @record.observe(@cloth, stand)
    @angle = stand.angle
  }
}

export fn Twirler.report(self) -> Report { @record.report }

export fn Twirler.outline(self) -> Outline { @record.outline }

export fn Twirler.forget_best(edit self) { @record.forget_best() }

export fn Twirler.picture(self, camera: Camera) -> Sprite {
  hem = @hem()
  var surfaces = mannequin.surfaces(@cloth.form, @angle, hem.sum(point => point.y) / F64(hem.size))
  surfaces.insert(0, surface_of(@cloth))
  var raster = raster_for(surfaces, camera)
  surfaces[0].draw(edit raster, camera, finish_of(@skirt.fitted.cut.fabric), @skirt_texture)
  for part in surfaces[1..] {
    part.draw(edit raster, camera, mannequin.finish, @form_texture)
  }

  raster.finish()
}

export fn Twirler.hem(self) -> List<Point> { @cloth.pose.row(@cloth.pose.hem_row()) }
