part of rack

pub proof fn filter_stays_distinct(splices: [Splice], keeps: fn(Splice) -> Bool) {
  require splices.all_distinct(splice => splice)
  claim splices.filter(keeps).all_distinct(splice => splice)
}
