// Builds stays for other modules' tests.
import time { Date }
import ./stays { Outcome, Stay }

// Makes a stay of each length and outcome.
pub fn stays_of(lengths: [(Int, Outcome?)]) -> List<Stay> {
  lengths.map(((days, outcome)) => Stay { start: Date.from_day_number(0), days, outcome })
}
