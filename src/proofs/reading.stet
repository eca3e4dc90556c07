// Lemmas for the claims in reading.stet.
part of reading

proof fn order_of_parts(first: [Word], later: [Word], start: Int, end: Int) {
  require pages.are_in_order(starts_of(first + later), start, end)
  claim pages.are_in_order(starts_of(first), start, end)
  claim if later.first() is some(next) {
    pages.are_in_order(starts_of(first), start, start_of(next).page + 1)
      and pages.are_in_order(starts_of(later), start_of(next).page, end)
      and start <= start_of(next).page < end
  }

  spec all = starts_of(first + later)
  prove every at in 0..first.size { starts_of(first)[at] == all[at] }
}
