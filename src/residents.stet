// Finds the long-term residents, and estimates the wait ahead of each from its own group's curve.
import ./curve { Share }
import ./shelter { Group, Guest }
import ./wording

// How many days ahead the chance of adoption is estimated.
const horizons: [Size] = [30, 90]

// `chances` has an item for each of `horizons`.
pub data Resident { guest: Guest, chances: List<Share?>, median_ahead: Size?, longer_stays: Size }

// Returns the animals that are still waiting after `long_term` days or more, longest first.
pub fn find(groups: [Group], long_term: Size) -> List<Resident> {
  var found = List<Resident>()
  for group in groups {
    for guest in group.guests {
      waited = guest.stay.days
      if guest.stay.outcome is not none or waited < long_term { continue }
      found.push(Resident {
        guest,
        chances: horizons.map(days => group.curve.share_ahead(waited, days)),
        median_ahead: group.curve.median_ahead(waited),
        longer_stays: group.curve.remaining(waited + 1),
      })
    }
  }

  found.sort_by(resident => (-resident.guest.stay.days, resident.guest.id[..]))
  found
}

pub fn figure_headings() -> List<Text> {
  ["Waited"] + horizons.map(days => "Next {days} days") + ["Median ahead", "Based on"]
}

pub fn Resident.figures(self) -> List<Text> {
  [wording.days(@guest.stay.days)]
    + @chances.map(chance => wording.percent(chance))
    + [wording.median(@median_ahead), wording.evidence(@longer_stays)]
}
