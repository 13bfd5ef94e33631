// How the entries fall on either side of a match.
part of arrears

proof fn cut_in_parts(a: [Entry], b: [Entry], c: [Entry], at: Int) {
  claim earlier_than(a + b + c, at)
    == earlier_than(a, at) + earlier_than(b, at) + earlier_than(c, at)
  claim later_than(a + b + c, at) == later_than(a, at) + later_than(b, at) + later_than(c, at)
}

proof fn cut_one_match(rows: [Entry], number: Int, at: Int) {
  require are_of_match(rows, number)
  claim earlier_than(rows, at) == if number < at { rows } else { [] }
  claim later_than(rows, at) == if number > at { rows } else { [] }
}

proof fn cut_twice(entries: [Entry], early: Int, late: Int) {
  require early <= late
  claim earlier_than(earlier_than(entries, late), early) == earlier_than(entries, early)
  claim earlier_than(earlier_than(entries, early), late) == earlier_than(entries, early)
  claim later_than(later_than(entries, early), late) == later_than(entries, late)
  claim later_than(later_than(entries, late), early) == later_than(entries, late)
  claim later_than(earlier_than(entries, early), late).is_empty()
  claim earlier_than(later_than(entries, late), early).is_empty()
  claim earlier_than(later_than(entries, early), late)
    == later_than(earlier_than(entries, late), early)
}
