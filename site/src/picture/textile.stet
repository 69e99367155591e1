// The color of a skirt at each place on its cloth: the dye, the print, the seams and the trim.
import ../physics/cloth { Cloth }
import ../rules/cut { Fabric, Trim }
import ../rules/grid { columns }
import ../rules/outfit { Coloring, Print }
import ./surface { Finish }
import ./texture { Color, Texture, color_of }

pub table finish_of(fabric: Fabric) -> Finish {
  :chiffon => Finish { gloss: 0.1, bloom: 0.6 }
  :satin   => Finish { gloss: 1.0, bloom: 0.2 }
  :taffeta => Finish { gloss: 0.65, bloom: 0.1 }
  :cotton  => Finish { gloss: 0.08, bloom: 0.15 }
  :velvet  => Finish { gloss: -0.25, bloom: 1.0 }
  :denim   => Finish { gloss: 0.0, bloom: 0.0 }
}

const lace = color_of(0xfff8ea)
const gold = color_of(0xffd65c)

// The print has this many texels all round, however many panels there are. That's 1536, or a texel
// to 3 mm on the hem of a circle skirt, and every count of panels divides it.
const texels_round = 16 * columns

// These are in meters.
const trim_depth = 0.05
const dot_spacing = 0.07
const seam_half_width = 0.004

// The design repeats after a pair of panels, so `across` runs from 0 to 1 over two of them. `drop`
// is in meters from the waist seam.
type Textile {
  main: Color,
  accent: Color,
  print: Print,
  tier_seams: List<F64>,
  pair_widths: List<F64>,  // The width of a pair of panels at each row of dots.
}

pub fn texture_of(cloth: Cloth, trim: Trim, coloring: Coloring) -> Texture {
  textile = Textile(cloth, coloring)
  hem = cloth.rows[cloth.rows.size - 1]
  trim_top = if trim == :plain { hem.drop } else { hem.drop - trim_depth }
  motifs = (min(hem.pitch, 0.08) * F64(columns) / trim_depth).to_int_clamped()

  pairs = cloth.grid.count / 2
  var texture = Texture(cloth.rows[0].drop, texels_round / pairs)
  texture.extend(0.0, 1, (_, _) => textile.accent)
  texture.extend(trim_top, pairs, (across, drop) => textile.color_at(across, drop))
  texture.extend(hem.drop, motifs, (across, drop) => {
    textile.trim_at(trim, across - 0.5, (drop - trim_top) / trim_depth)
  })

  texture
}

fn Textile.new(cloth: Cloth, coloring: Coloring) -> Textile {
  hem = cloth.rows[cloth.rows.size - 1]
  seam_rows = cloth.grid.seam_rows
  pair_widths = List.filled_by(dot_row_at(hem.drop) + 1, dot_row => {
    row = cloth.rows.first_where(row => row.drop >= (F64(dot_row) + 0.3) * dot_spacing) else hem
    2.0 * row.pitch * F64(cloth.grid.gaps_across())
  })

  Textile {
    main: color_of(coloring.dye.main),
    accent: color_of(coloring.dye.accent),
    print: coloring.print,
    tier_seams: seam_rows[2..seam_rows.size - 1].map(row => cloth.rows[row].drop),
    pair_widths,
  }
}

fn dot_row_at(drop: F64) -> Int { (drop / dot_spacing).to_int_clamped() }

fn Textile.color_at(self, across: F64, drop: F64) -> Color {
  var to_seam = (0.5 - from_middle(2.0 * across).abs()) * @pair_widths[dot_row_at(drop)] / 2.0
  for seam in @tier_seams { to_seam = min(to_seam, (drop - seam).abs()) }
  @print_at(across, drop) * min(0.7 + 0.3 * to_seam / seam_half_width, 1.0)
}

// How far a position is from the middle of the unit that it's in, from -0.5 to 0.5.
fn from_middle(position: F64) -> F64 { position - position.floor() - 0.5 }

fn Textile.print_at(self, across: F64, drop: F64) -> Color {
  accent_share = match @print {
    :solid => 0.0
    :spokes => if across > 0.5 { 1.0 } else { 0.0 }
    :bands => (0.14 - from_middle(drop / 0.11).abs()) * 40.0
    :dots => {
      row = dot_row_at(drop)
      dots = (@pair_widths[row] / (1.2 * dot_spacing)).round()
      (x, y) = (1.2 * from_middle(across * dots + 0.5 * F64(row)), from_middle(drop / dot_spacing))
      (0.07 - x * x - y * y) * 40.0
    }
  }

  @main.mix(@accent, accent_share.clamp(0.0, 1.0))
}

// One motif of the trim, where `across` runs from -0.5 to 0.5 and `down` from 0 to 1.
fn Textile.trim_at(self, trim: Trim, across: F64, down: F64) -> Color? {
  from_center = (across * across + (down - 0.5) * (down - 0.5)).sqrt()
  match trim {
    :plain => @main
    :ribbon => if 0.2 < down < 0.4 { @main } else { @accent }
    :horsehair => @main * 0.55
    :lace => if 0.16 < from_center < 0.3 or (from_center > 0.5 and down > 0.5) {
      none
    } else {
      lace
    }
    :coins if down < 0.18 => gold * 0.7
    :coins => if from_center > 0.4 { none } else { gold * (1.3 - from_center) }
  }
}
