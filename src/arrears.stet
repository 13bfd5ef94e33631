// Defines a sponsor's arrears, for the claims in season.stet and report.stet.
part proofs/arrears

import unicode
import ./season { Entry }

pub spec fn key_of(entry: Entry) -> Text { unicode.name_key(entry.sponsor) }

// One sponsor's entries.
pub spec fn entries_for(entries: [Entry], key: Text) -> [Entry] {
  entries.filter(entry => key_of(entry) == key)
}

// This is negative if the promise was beaten.
spec fn missing_in(entry: Entry) -> Int {
  entry.promised_seconds.units - entry.earned_seconds.units
}

pub spec fn shortfall_of(own: [Entry]) -> Int { own.sum(entry => max(missing_in(entry), 0)) }

// A shortfall adds to the arrears, and a surplus takes from them as far as there are any.
pub spec fn arrears_after(own: [Entry]) -> Int {
  claim result >= 0

  last = own.last() else return 0
  max(arrears_after(own[..own.size - 1]) + missing_in(last), 0)
}

// What an entry makes up of the arrears from the sponsor's earlier ones.
pub spec fn made_up_by(entry: Entry, earlier: [Entry]) -> Int {
  min(max(-missing_in(entry), 0), arrears_after(earlier))
}

pub spec fn made_up_in(own: [Entry]) -> Int {
  last = own.last() else return 0
  made_up_in(own[..own.size - 1]) + made_up_by(last, own[..own.size - 1])
}

// Every second of shortfall is made up or in arrears, and the club never owes more than it missed.
pub proof fn nothing_vanishes(own: [Entry]) {
  claim shortfall_of(own) == made_up_in(own) + arrears_after(own)
  claim arrears_after(own) <= shortfall_of(own)
}

// From any match on, a sponsor either got what it was promised or is still owed it, however much it
// got before.
pub proof fn nothing_is_banked(own: [Entry], from: Size) {
  require from <= own.size
  claim own[from..].sum(entry => entry.earned_seconds.units) + arrears_after(own)
    >= own[from..].sum(entry => entry.promised_seconds.units)
}

pub spec fn is_in_order(entries: [Entry]) -> Bool {
  every i in 0..entries.size {
    every j in 0..i { entries[j].match_number <= entries[i].match_number }
  }
}

// The entries, with `rows` in place of any that the match had.
pub spec fn replaced(entries: [Entry], match_number: Int, rows: [Entry]) -> [Entry] {
  earlier_than(entries, match_number) + rows + later_than(entries, match_number)
}

spec fn earlier_than(entries: [Entry], match_number: Int) -> [Entry] {
  entries.filter(entry => entry.match_number < match_number)
}

spec fn later_than(entries: [Entry], match_number: Int) -> [Entry] {
  entries.filter(entry => entry.match_number > match_number)
}

pub spec fn are_of_match(rows: [Entry], match_number: Int) -> Bool {
  every entry in rows { entry.match_number == match_number }
}

// Running a match again leaves no trace of its earlier run.
pub proof fn last_run_counts(entries: [Entry], number: Int, first: [Entry], second: [Entry]) {
  require are_of_match(first, number)
  claim replaced(replaced(entries, number, first), number, second)
    == replaced(entries, number, second)

  cut_one_match(first, number, number)
  cut_twice(entries, number, number)
}

// Two matches give the same entries whichever is run first, and so the same arrears.
pub proof fn order_is_ignored(
  entries: [Entry],
  early: Int,
  early_rows: [Entry],
  late: Int,
  late_rows: [Entry],
) {
  require early < late, are_of_match(early_rows, early), are_of_match(late_rows, late)
  claim replaced(replaced(entries, early, early_rows), late, late_rows)
    == replaced(replaced(entries, late, late_rows), early, early_rows)

  cut_in_parts(earlier_than(entries, early), early_rows, later_than(entries, early), late)
  cut_in_parts(earlier_than(entries, late), late_rows, later_than(entries, late), early)
  cut_one_match(early_rows, early, late)
  cut_one_match(late_rows, late, early)
  cut_twice(entries, early, late)
}
