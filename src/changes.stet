// Compares each species and age's stays since the split with those before it.
import ./curve { Share }
import ./shelter { Age, Group }
import ./wording { milestones }

// Each figure is `since` minus `before`, or none if either is missing. `points` has an item for
// each of the `milestones`.
pub data Change {
  species: Text,
  age: Age,
  points: List<Int?>,
  median_days: Int?,
  fewest_stays: Size,
}

fn Change.new(before: Group, since: Group) -> Change {
  claim result.points.size == 4 and every at, day in [30, 90, 180, 365] {
    leads_to(
      in_percent(before.curve.share(:adopted, day)),
      result.points[at],
      in_percent(since.curve.share(:adopted, day)),
    )
  }

  claim leads_to(before.curve.median(), result.median_days, since.curve.median())

  Change {
    species: since.species,
    age: since.age,
    points: milestones.map(day => {
      change_in_points(before.curve.share(:adopted, day), since.curve.share(:adopted, day))
    }),
    median_days: change_in_days(before.curve.median(), since.curve.median()),
    fewest_stays: min(before.guests.size, since.guests.size),
  }
}

// There's a change just when there are both figures, and adding it to the first gives the second.
spec fn leads_to(before: Int?, change: Int?, since: Int?) -> Bool {
  (some(first), some(second)) = (before, since) else return change is none
  change is some(amount) and first + amount == second
}

spec fn in_percent(share: Share?) -> Int? { (try share) / 100 }

// Each share is rounded first, so that a reader who subtracts the printed figures gets the same.
fn change_in_points(before: Share?, since: Share?) -> Int? {
  wording.whole_percent(try since) - wording.whole_percent(try before)
}

fn change_in_days(before: Size?, since: Size?) -> Int? { (try since) - (try before) }

// Returns a change for each species and age that has stays in both periods, in the groups' order.
pub fn find(groups: [Group]) -> List<Change> {
  groups.chunks_by(group => (group.species[..], group.age)).filter_map(alike => {
    [before, since] = alike else return none
    Change(before, since)
  })
}

pub fn figure_headings() -> List<Text> { wording.chance_headings() + ["Based on"] }

pub fn Change.figures(self) -> List<Text> {
  @points.map(points => wording.change(points, "point"))
    + [wording.change(@median_days, "day"), wording.evidence(@fewest_stays)]
}

expect change_in_points(3399, 3400) == 1 and change_in_points(3300, 3399) == 0
