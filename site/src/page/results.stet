// What the stage has measured, for the rest of the page to show.
import ../physics/record { Report }
import ../rules/outfit { Skirt, are_sewn_alike }
import ./wardrobe

// Reports come a little after a change, so they can be read only for the cuts that they're about.
pub type Measured { skirts: List<Skirt> = [], reports: List<Report> = [] }

pub fn Measured.reports_on(self, skirts: [Skirt]) -> List<Report> {
  if are_sewn_alike(skirts, @skirts) { @reports } else { [] }
}

pub var latest = Measured {}

// There's one for each skirt that's shown, from left to right, or none until they're measured.
pub live reports = @latest.reports_on(wardrobe.shown)

// The stage clears the outlines whenever this changes.
pub var clearings = 0

pub live has_outlines = @reports.any(report => report.best is not none)

pub fn publish(skirts: [Skirt], take fresh: List<Report>) {
  @latest = Measured { skirts, reports: fresh }
}

pub fn clear() { @clearings += 1 }
