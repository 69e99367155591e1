// What the stage has measured, for the rest of the page to show.
import ../physics/record { Report }

// There's one for each skirt that's shown, from left to right.
pub var reports: List<Report> = []

// The stage clears the outlines whenever this changes.
pub var clearings = 0

pub live bests = @reports.map(report => report.best)
pub live has_outlines = @reports.any(report => report.best is not none)

pub fn publish(take latest: List<Report>) { @reports = latest }

pub fn clear() { @clearings += 1 }
