// Lines stays up by the days since they began, and counts them on each day. The day of arrival is
// day 0.
import ./stays { Outcome, Stay }

// `in_care` includes the stays whose last day this is. `leaving` has an item for each Outcome.
pub data Day { in_care: Size, leaving: [Size; 4] = [0; 4] }
  where in_care > 0 and leaving.sum() <= in_care

pub fn Day.is_quiet(self) -> Bool { @leaving == [0; 4] }

// Returns the counts from day 0 to the last day of the longest stay.
pub fn by_day(all: [Stay]) -> List<Day> {
  claim every stay in all { stay.days < result.size }

  // Every stay counts on each of its days, whether or not it has ended.
  claim every day, counts in result { counts.in_care == all.count(stay => stay.days >= day) }

  // Only a stay with an outcome counts as leaving, and only by that outcome.
  claim every day, counts in result {
    every outcome: Outcome {
      counts.leaving[Int(outcome)]
        == all.count(stay => stay.days == day and stay.outcome == outcome)
    }
  }

  longest = all.max_by(stay => stay.days) else return []
  var last_seen = List.filled(longest.days + 1, 0)
  var leaving = List<[Size; 4]>.filled(last_seen.size, [0; 4])
  for at, stay in all {
    invariant every day, count in last_seen { count == all[..at].count(it => it.days == day) }
    invariant every day, counts in leaving {
      every outcome: Outcome {
        counts[Int(outcome)] == all[..at].count(it => it.days == day and it.outcome == outcome)
      }
    }

    last_seen[stay.days] += 1
    if stay.outcome is some(outcome) { leaving[stay.days][Int(outcome)] += 1 }
  }

  var days = List<Day>(), in_care: Int = all.size
  for day in 0..last_seen.size {
    invariant in_care == all.count(stay => stay.days >= day)

    days.push(Day { in_care, leaving: leaving[day] })
    in_care -= last_seen[day]
  }

  days
}
