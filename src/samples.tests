// Short ways to write the records that tests need.
import ./money { Cash, Percent }
import ./records { Gift, Shares }

pub fn gift_to(project: Str, amount: Cash, donor: Text? = "Ann", id: Str = "g") -> Gift {
  Gift { id, project, amount, donor }
}

pub fn shares_of(passes: [(Str, Percent)]) -> Shares {
  var shares = Map<records.Name, records.Share>()
  for (recipient, percent) in passes { shares[recipient] = percent }
  shares
}
