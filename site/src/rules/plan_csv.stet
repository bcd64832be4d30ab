// The plan as a file for a spreadsheet. Its numbers have no signs, units or commas.
import csv
import ./catalog { Usd }
import ./evidence { Judged }

const headings: List<Text> = [
  "First product", "Second product", "Stores", "Time", "Discount (%)", "Status", "Lift", "Baskets",
  "Cost ($)",
]

pub fn write_csv(judged: [Judged], costs: [Usd]) -> Text {
  var sheet = csv.Writer.for_people(',')
  sheet.write_row(headings)
  for at, it in judged {
    sheet.write_row([
      it.promotion.first.label,
      it.promotion.second.label,
      it.promotion.store_list().map(store => store.label).join(", "),
      it.promotion.time.label,
      "{it.promotion.percent}",
      it.status.label(),
      if it.status is :qualified(lift) { lift.to_fixed(1) } else { "" },
      "{it.seen}",
      "{costs[at]}",
    ])
  }

  sheet.take_text()
}
