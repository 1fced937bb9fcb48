// Works out all that the summary, the chart and the daily CSV show, so that they agree.
import time { Date }
import ./residents { Resident }
import ./shelter { Group, Guest }

// What the user asked about.
pub data Question { as_of: Date, long_term: Size }

pub data Findings { question: Question, groups: List<Group>, residents: List<Resident> }

pub fn Findings.new(all: [Guest], question: Question) -> Findings {
  groups = shelter.groups(all)
  listed = residents.find(groups, question.long_term)
  Findings { question, groups, residents: listed }
}
