// The color of a skirt at each place on its cloth: the dye, the print, the seams and the trim.
import ../physics/cloth { Cloth }
import ../rules/cut { Fabric, Trim }
import ../rules/grid { columns }
import ../rules/outfit { Coloring, Print }
import ./raster { Color, color_of }
import ./surface { Finish }

pub table finish_of(fabric: Fabric) -> Finish {
  :chiffon => Finish { gloss: 0.1, bloom: 0.6 }
  :satin   => Finish { gloss: 1.0, bloom: 0.2 }
  :taffeta => Finish { gloss: 0.65, bloom: 0.1 }
  :cotton  => Finish { gloss: 0.08, bloom: 0.15 }
  :velvet  => Finish { gloss: -0.25, bloom: 1.0 }
  :denim   => Finish { gloss: 0.0, bloom: 0.0 }
}

const lace = color_of(0xfff8ea)
const gold = color_of(0xffd65c)

// These are in meters.
const trim_depth = 0.05
const dot_spacing = 0.07
const seam_half_width = 0.003

// `girth` is the length round the middle of a band of dots, which has a whole number of them.
type DotBand { girth: F64, dots: F64 }

pub type Textile {
  main: Color,
  accent: Color,
  print: Print,
  trim: Trim,
  panels: F64,
  length: F64,
  motifs: F64,  // How many coins or scallops go round the hem.
  tier_seams: List<F64>,
  dot_bands: List<DotBand>,
}

pub fn Textile.new(cloth: Cloth, trim: Trim, coloring: Coloring) -> Textile {
  hem = cloth.rows[cloth.rows.size - 1]
  seam_rows = cloth.grid.seam_rows
  dot_bands = List.filled_by((hem.drop / dot_spacing).to_int_clamped(0, 99) + 1, band => {
    row = cloth.rows.first_where(row => row.drop >= (F64(band) + 0.3) * dot_spacing) else hem
    girth = row.pitch * F64(columns)
    DotBand { girth, dots: (girth / (1.2 * dot_spacing)).round() }
  })

  Textile {
    main: color_of(coloring.dye.main),
    accent: color_of(coloring.dye.accent),
    print: coloring.print,
    trim,
    panels: F64(cloth.grid.count),
    length: hem.drop,
    motifs: (min(hem.pitch, 0.06) * F64(columns) / trim_depth).round(),
    tier_seams: seam_rows[2..seam_rows.size - 1].map(row => cloth.rows[row].drop),
    dot_bands,
  }
}

// `around` runs from 0 to 1, and `drop` is in meters from the waist seam.
pub fn Textile.color_at(self, around: F64, drop: F64) -> Color? {
  if drop < 0.0 { return @accent }
  into_trim = (drop - @length) / trim_depth + 1.0
  if @trim != :plain and into_trim > 0.0 {
    return @trim_at(from_middle(around * @motifs), into_trim)
  }

  band = (drop / dot_spacing).to_int_clamped(0, @dot_bands.size - 1)
  var to_seam = (0.5 - from_middle(around * @panels).abs()) * @dot_bands[band].girth / @panels
  for seam in @tier_seams { to_seam = min(to_seam, (drop - seam).abs()) }
  @print_at(around, drop, band) * min(0.75 + 0.25 * to_seam / seam_half_width, 1.0)
}

// How far a position is from the middle of the unit that it's in, from -0.5 to 0.5.
fn from_middle(position: F64) -> F64 { position - position.floor() - 0.5 }

fn Textile.print_at(self, around: F64, drop: F64, band: Int) -> Color {
  accent_share = match @print {
    :solid => 0.0
    :spokes => if from_middle(around * @panels / 2.0) > 0.0 { 1.0 } else { 0.0 }
    :bands => (0.14 - from_middle(drop / 0.11).abs()) * 40.0
    :dots => {
      across = 1.2 * from_middle(around * @dot_bands[band].dots + 0.5 * F64(band))
      down = from_middle(drop / dot_spacing)
      (0.07 - across * across - down * down) * 60.0
    }
  }

  @main.mix(@accent, accent_share.clamp(0.0, 1.0))
}

// One motif of the trim, where `across` runs from -0.5 to 0.5 and `down` from 0 to 1.
fn Textile.trim_at(self, across: F64, down: F64) -> Color? {
  from_center = (across * across + (down - 0.5) * (down - 0.5)).sqrt()
  match @trim {
    :plain => @main
    :ribbon => if 0.2 < down < 0.4 { @main } else { @accent }
    :horsehair => @main * 0.55
    :lace => if 0.16 < from_center < 0.3 or (from_center > 0.5 and down > 0.5) {
      none
    } else {
      lace
    }
    :coins if down < 0.18 => gold * 0.7
    :coins => if from_center > 0.4 { none } else { gold * (1.3 - from_center) }
  }
}
