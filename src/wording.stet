// How figures are written, so that the summary and the chart agree.
import ./curve { Share, everyone }

pub fn days(count: Size) -> Text { count.with_noun("day", "days") }

// Rounds down, so that a curve with no median never shows 50%.
pub fn percent(share: Share?) -> Text { "{(share else return "-") * 100 / everyone}%" }

pub fn median(day: Size?) -> Text { days(day else return "not reached") }

expect percent(4999) == "49%" and percent(5000) == "50%" and percent(none) == "-"
expect median(0) == "0 days" and median(1) == "1 day" and median(none) == "not reached"
