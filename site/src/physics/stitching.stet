// Keeps each seam near its length. The one pass that threads get in a tick isn't enough for a level
// seam, which all the cloth below pulls outward, or for an upright one when a heavy hem is jerked.
import ../rules/grid { columns }
import ./form { Point }
import ./links { Link, link_for }
import ./warp { Warp }
import ./weave { Thread, Weave, first_hanging }

// A stitch is tight enough once it's no more than this many times its length.
const level_give = 1.04
const upright_give = 1.08

// Beyond these, a stitch is strained enough to be worth drawing tight again in the same tick.
const level_strain = 1.06
const upright_strain = 1.12

// These keep a tick short. Any stretch that's left over waits for the next.
const max_passes = 40
const max_retries = 6

// Each level seam is the stitches that join one tier to the next, all the way round.
pub type Stitching { level_seams: List<List<Link>>, uprights: List<Thread> }

pub fn Stitching.new(weave: Weave) -> Stitching {
  seam_rows = weave.grid.seam_rows
  Stitching {
    level_seams: seam_rows[2..seam_rows.size - 1].map(row => stitches_along(weave, row)),
    uprights: weave.threads.filter(thread => {
      is_in_seam = thread.to % weave.grid.gaps_across() == 0
      thread.grain == :warp and thread.to >= first_hanging and is_in_seam
    }),
  }
}

fn stitches_along(weave: Weave, row: Int) -> List<Link> {
  var stitches =
    weave.threads.filter(thread => thread.grain == :weft and thread.to / columns == row)

  // Taking every other stitch first keeps the seam from creeping one way round.
  stitches.sort_by(stitch => stitch.to % 2)
  stitches.map(stitch => Link { ..link_for(stitch, weave.rows), shortest: 0.0 })
}

// Solves the warp again if an upright seam needs it, since shortening just that seam would pucker
// it.
pub fn Stitching.draw_tight(self, edit points: [Point], edit warp: Warp) {
  @draw_level_seams_tight(edit points)
  for _ in 0..max_retries {
    if @uprights.all(it => spans(points[it.from], points[it.to], upright_give * it.length)) {
      return
    }

    warp.enforce(edit points)
    @draw_level_seams_tight(edit points)
  }
}

fn Stitching.draw_level_seams_tight(self, edit points: [Point]) {
  for seam in @level_seams {
    for _ in 0..max_passes {
      if seam.all(it => spans(points[it.from], points[it.to], level_give * it.longest)) { break }
      for stitch in seam { stitch.enforce(edit points) }
    }
  }
}

pub fn Stitching.is_strained(self, points: [Point]) -> Bool {
  @uprights.any(it => not spans(points[it.from], points[it.to], upright_strain * it.length))
    or @level_seams.any(seam => {
      seam.any(it => not spans(points[it.from], points[it.to], level_strain * it.longest))
    })
}

fn spans(from: Point, to: Point, length: F64) -> Bool {
  (to - from).length_squared() <= length * length
}
