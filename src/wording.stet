// How figures are written, so that the summary and the chart agree.
import time { Date }
import ./curve { Share, everyone }

pub fn days(count: Size) -> Text { count.with_noun("day", "days") }

pub fn stays(count: Size) -> Text { count.with_noun("stay", "stays") }

// Rounds down, so that a curve with no median never shows 50%.
pub fn whole_percent(share: Share) -> Int { share * 100 / everyone }

pub fn percent(share: Share?) -> Text { "{whole_percent(share else return "-")}%" }

pub fn median(day: Size?) -> Text { days(day else return "not reached") }

// The days by which a group's chance of adoption is given.
pub const milestones: [Size] = [30, 90, 180, 365]

pub fn chance_headings() -> List<Text> { milestones.map(day => "by day {day}") + ["Median wait"] }

pub fn changes_heading(split: Date) -> Text { "Change since {split}" }

pub fn change(difference: Int?, unit: Str) -> Text {
  amount = difference else return "-"
  if amount == 0 { return "same" }
  "{if amount > 0 { "+" } else { "-" }}{amount.abs().with_noun(unit)}"
}

const few_stays = 10

// Says how many stays an estimate comes from, with a warning if one more could swing it.
pub fn evidence(count: Size) -> Text {
  if count == 0 { return "no stays" }
  if count < few_stays { "only {stays(count)}" } else { stays(count) }
}

pub const residents_key =
  "Chances of adoption come from the longer stays of the same species and age."

pub fn residents_heading(count: Size, long_term: Size) -> Text {
  "{count.with_noun("animal has", "animals have")} been waiting for {days(long_term)} or more"
}

expect [0, 9, 10].map(count => evidence(count)) == ["no stays", "only 9 stays", "10 stays"]
expect percent(4999) == "49%" and percent(5000) == "50%" and percent(none) == "-"
expect median(0) == "0 days" and median(1) == "1 day" and median(none) == "not reached"
expect change(-1, "point") == "-1 point" and change(1200, "day") == "+1,200 days"
expect change(0, "day") == "same" and change(none, "day") == "-"
