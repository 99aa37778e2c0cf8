// Short ways to write the records that tests need.
import json
import ./money { Cash, Percent }
import ./records { Gift, Record, Shares }

pub fn gift_to(project: Str, amount: Cash, donor: Text? = "Ann", id: Str = "g") -> Gift {
  Gift { id, project, amount, donor }
}

pub fn shares_of(passes: [(Str, Percent)]) -> Shares {
  var shares = Map<records.Name, records.Share>()
  for (recipient, percent) in passes { shares[recipient] = percent }
  shares
}

// ## Lines of input

fn line_of(record: Record) -> Text { json.encode(record) + "\n" }

pub fn gift_line(id: Str, project: Str, amount: Cash) -> Text {
  line_of(:gift(gift_to(project, amount, id: id)))
}

pub fn choice_line(id: Str, project: Str, passes: [(Str, Percent)]) -> Text {
  line_of(:choice(records.Choice { id, project, passes: shares_of(passes) }))
}

pub fn details_line(id: Str, project: Str, destination: Str) -> Text {
  line_of(:details(records.Details { id, project, destination }))
}
