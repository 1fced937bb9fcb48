// A rectangle of the chart, with days across it and shares up it.
import markup
import ./curve { Curve, everyone }
import ./stays { Outcome }
import ./svg

pub type LastDay = Int where 1 <= it <= Size.largest()

pub data Plot { left: F64, top: F64, width: F64, height: F64, last_day: LastDay }

pub fn Plot.x(self, day: Int) -> F64 { @left + @width * F64(day) / F64(@last_day) }

pub fn Plot.y(self, share: Int) -> F64 { @top + @height * F64(everyone - share) / F64(everyone) }

pub fn Plot.bottom(self) -> F64 { @top + @height }

// Joins points that are each a day and a share.
pub fn Plot.path(self, points: [(Int, Int)], class: Str) -> Html {
  svg.path(points.map(((day, share)) => (@x(day), @y(share))), class)
}

pub fn Plot.level(self, share: Int, class: Str) -> Html {
  @path([(0, share), (@last_day, share)], class)
}

// Returns the corners of the stepped line for these outcomes' total share. It rises on the day of
// each outcome, and stops where the plot or the estimate does.
pub fn Plot.steps(self, curve: Curve, outcomes: [Outcome]) -> List<(Int, Int)> {
  // A line is never drawn past the axis, or past the end of the estimate.
  claim if curve.days.size > 0 {
    every corner in result { 0 <= corner.0 <= @last_day and curve.reaches(corner.0) }
  }

  last_seen = min(curve.days.size - 1, @last_day)
  var corners: List<(Int, Int)> = [(0, 0)], level = 0
  for day in 0..=last_seen {
    if curve.days[day].is_quiet() { continue }
    total = outcomes.sum(outcome => Int(curve.share(outcome, day) else panic("it's on the curve")))
    if total != level { corners.extend([(day, level), (day, total)]) }
    level = total
  }

  corners.push((min(curve.end() else @last_day, @last_day), level))
  corners
}

// Returns a round number of days that cuts `last_day` into at most `most` intervals.
pub fn tick_spacing(last_day: Size, most: Int) -> Int {
  least = last_day.ceil_div(most)
  [1, 2, 7, 14, 30, 60, 90, 180].first_where(days => days >= least) else least.round_up(365)
}

pub fn Plot.ticks(self, most: Int) -> List<Int> {
  spacing = tick_spacing(@last_day, most)
  List.filled_by(@last_day / spacing + 1, at => at * spacing)
}
