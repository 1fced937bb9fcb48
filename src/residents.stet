// Finds the long-term residents, and estimates the wait ahead of each from its own group's curve.
import ./curve { Curve, Share }
import ./shelter { Group, Guest }
import ./wording

// How many days ahead the chance of adoption is estimated.
const horizons: [Size] = [30, 90]

// `chances` has an item for each of `horizons`.
pub data Resident { guest: Guest, chances: List<Share?>, median_ahead: Size?, longer_stays: Size }

fn Resident.new(guest: Guest, curve: Curve) -> Resident {
  claim result.guest == guest and result.is_estimated_from(curve)

  waited = guest.stay.days
  Resident {
    guest,
    chances: horizons.map(days => curve.share_ahead(waited, days)),
    median_ahead: curve.median_ahead(waited),
    longer_stays: curve.remaining(waited + 1),
  }
}

// Returns the animals that are still waiting after `long_term` days or more, longest first.
pub fn find(groups: [Group], long_term: Size) -> List<Resident> {
  // Each long wait is listed once, and no other stay is.
  claim is_permutation(
    result.map(resident => resident.guest),
    groups.flat_map(group => long_waits(group.guests, long_term)),
  )

  // A resident's figures come from its own group's curve, from the day that it has reached.
  claim every resident in result { resident.has_group_in(groups) }

  var found = List<Resident>()
  for done, group in groups {
    spec earlier = groups[..done].flat_map(it => long_waits(it.guests, long_term))

    invariant found.map(resident => resident.guest) == earlier
    invariant every resident in found { resident.has_group_in(groups) }

    for at, guest in group.guests {
      invariant found.map(resident => resident.guest)
        == earlier + long_waits(group.guests[..at], long_term)

      if guest.stay.outcome is none and guest.stay.days >= long_term {
        found.push(Resident(guest, group.curve))
      }
    }
  }

  found.sort_by(resident => (-resident.guest.stay.days, resident.guest.id[..]))
  found
}

spec fn long_waits(guests: [Guest], long_term: Int) -> [Guest] {
  guests.filter(guest => guest.stay.outcome is none and guest.stay.days >= long_term)
}

spec fn Resident.is_estimated_from(self, curve: Curve) -> Bool {
  opaque
  waited = @guest.stay.days
  waited < curve.days.size
    and @longer_stays == curve.remaining(waited + 1)
    and @median_ahead == curve.median_ahead(waited)
    and @chances == [curve.share_ahead(waited, 30), curve.share_ahead(waited, 90)]
}

spec fn Resident.has_group_in(self, groups: [Group]) -> Bool {
  any group in groups { group.guests.has(@guest) and @is_estimated_from(group.curve) }
}

pub fn figure_headings() -> List<Text> {
  ["Waited"] + horizons.map(days => "Next {days} days") + ["Median ahead", "Based on"]
}

pub fn Resident.figures(self) -> List<Text> {
  [wording.days(@guest.stay.days)]
    + @chances.map(chance => wording.percent(chance))
    + [wording.median(@median_ahead), wording.evidence(@longer_stays)]
}
