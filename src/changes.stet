// Compares each species and age's stays since the split with those before it.
import ./curve { Share }
import ./shelter { Age, Group }
import ./wording { milestones }

// Each figure is `since` minus `before`, or none if either is missing. `points` has an item for
// each of the `milestones`.
pub data Change {
  species: Text,
  age: Age,
  points: List<Int?>,
  median_days: Int?,
  fewest_stays: Size,
}

fn Change.new(before: Group, since: Group) -> Change {
  Change {
    species: since.species,
    age: since.age,
    points: milestones.map(day => {
      points_between(before.curve.share(:adopted, day), since.curve.share(:adopted, day))
    }),
    median_days: days_between(before.curve.median(), since.curve.median()),
    fewest_stays: min(before.guests.size, since.guests.size),
  }
}

// Each share is rounded first, so that a reader who subtracts the printed figures gets the same.
fn points_between(before: Share?, since: Share?) -> Int? {
  wording.whole_percent(try since) - wording.whole_percent(try before)
}

fn days_between(before: Size?, since: Size?) -> Int? { (try since) - (try before) }

// Returns a change for each species and age that has stays in both periods, in the groups' order.
pub fn find(groups: [Group]) -> List<Change> {
  groups.chunks_by(group => (group.species[..], group.age)).filter_map(alike => {
    [before, since] = alike else return none
    Change(before, since)
  })
}

pub fn figure_headings() -> List<Text> { wording.chance_headings() + ["Based on"] }

pub fn Change.figures(self) -> List<Text> {
  @points.map(points => wording.change(points, "point"))
    + [wording.change(@median_days, "day"), wording.evidence(@fewest_stays)]
}

expect points_between(3399, 3400) == 1 and points_between(3300, 3399) == 0
