// Keeps each sponsor's account across a season's matches.
part proofs/season

import csv
import io
import unicode
import ./arrears {
  are_of_match, arrears_after, entries_for, is_in_order, key_of, made_up_by, made_up_in, replaced,
  shortfall_of,
}
import ./contracts { Contract, Name }
import ./ledger { Ledger }
import ./sheets { Invalid }
import ./timing { Milliseconds, Seconds, Thousandths, TooLong, seconds_text }

pub type MatchNumber = Int where 1 <= it <= 9999

// One sponsor in one match, which is a row of the season file.
pub data Entry {
  match_number: MatchNumber,
  sponsor: Name,
  promised_seconds: Seconds,
  earned_seconds: Seconds,
}

pub Entry is csv.Csv {
  is_saved = true
  match_number as "match"
}

// The milliseconds that an entry made up, and the sponsor's arrears after it.
data Balance { made_up: Milliseconds, arrears: Milliseconds }

// A sponsor's totals, with times in milliseconds.
pub data Account {
  sponsor: Text,
  last_match: Int = 0,
  matches: Int = 0,
  promised: Int = 0,
  earned: Int = 0,
  shortfall: Int = 0,
  made_up: Int = 0,
  arrears: Milliseconds = 0,
}

// Adds the sponsor's next match.
fn Account.add(edit self, entry: Entry) -> Balance {
  if entry.match_number == @last_match {
    fail Invalid { message: "{entry.sponsor} is in match {entry.match_number} twice" }
  }

  (promised, earned) = (entry.promised_seconds.units, entry.earned_seconds.units)
  shortfall = max(promised - earned, 0)
  made_up = min(max(earned - promised, 0), @arrears)
  @arrears = Milliseconds.of(@arrears + shortfall - made_up) else fail Invalid {
    message: "{entry.sponsor}'s arrears pass 1000000 seconds in match {entry.match_number}",
  }

  @last_match = entry.match_number
  @matches += 1
  @promised += promised
  @earned += earned
  @shortfall += shortfall
  @made_up += made_up
  Balance { made_up, arrears: @arrears }
}

// Only the entries are saved. The rest is worked out afresh, so it can't depend on past runs.
pub type Season {
  pub readonly entries: List<Entry>,  // in order of match
  balances: List<Balance>,            // by entry
  accounts: Map<Text, Account>,       // by name_key, and ordered and spelled by first entry
}
  claim is_in_order(@entries), has_no_repeats(@entries)
  claim are_balances_of(@balances, @entries), are_accounts_of(@accounts, @entries)

// No sponsor is in one match twice.
spec fn has_no_repeats(entries: [Entry]) -> Bool {
  every i in 0..entries.size {
    every j in 0..i {
      entries[j].match_number != entries[i].match_number or key_of(entries[j]) != key_of(entries[i])
    }
  }
}

fn Season.of(take entries: List<Entry>) -> Season {
  proved require is_in_order(entries)
  claim if succeeds { result.entries == entries }

  var balances = List<Balance>(), accounts = Map<Text, Account>()
  for at, entry in entries {
    invariant are_balances_of(balances, entries[..at]), are_accounts_of(accounts, entries[..at])
    invariant has_no_repeats(entries[..at])
    invariant every done in entries[..at] {
      accounts.get(key_of(done)) is some(account)
        and done.match_number <= account.last_match <= entries[at - 1].match_number
    }

    key = unicode.name_key(entry.sponsor)
    edit account = accounts.get_or_insert(key, Account { sponsor: entry.sponsor })
    balances.push(account.add(entry))
  }

  Season { entries, balances, accounts }
}

pub fn parse(bytes: [u8]) -> Season {
  var entries = List<Entry>()
  sheets.each_row<Entry>(bytes, others: :refused, entry => {
    // An apostrophe can shield a name's first space from trimming, but that wouldn't last a save.
    entries.push(Entry { ..entry, sponsor: entry.sponsor.trim_chars(" ") })
  })

  entries.sort_by(entry => entry.match_number)
  Season.of(entries)
}

// Whether this is a file with a season's header. A pipe or a terminal is left unread. It fails on a
// file that can't be read, since that may be a season, and "no" would let a proposal replace it.
pub fn is_in(path: Path) -> Bool {
  if io.stat(path)?.kind != :file { return false }

  // The file may be huge. But apart from spaces, a header has no more than a byte-order mark and
  // each name with two quotes and a separator.
  longest = 3 + csv.column_names<Entry>().sum(name => name.size + 3)
  file = io.open(path)
  var start = List<u8>(), unspaced = 0
  while unspaced <= longest {
    at = start.size
    if not file.read_more(at, edit start) { break }
    unspaced += start[at..].count(byte => not byte.is_space())
  }

  sheets.has_header<Entry>(start, :refused)
}

// The season with this match's figures, in place of any that it had under that number.
pub fn Season.with_match(self, match_number: MatchNumber, played: Ledger) -> Season {
  claim if succeeds {
    result.entries == replaced(@entries, match_number, entries_of(match_number, played))
  }

  earlier = @entries.filter(entry => entry.match_number < match_number)
  later = @entries.filter(entry => entry.match_number > match_number)
  Season.of(earlier + entries_of(match_number, played) + later)
}

// The match's entries for sponsors with no contract, which running it again would drop.
pub fn Season.dropped(self, match_number: MatchNumber, signed: [Contract]) -> List<Entry> {
  claim every entry: Entry {
    result.has(entry)
      == (@entries.has(entry)
        and entry.match_number == match_number
        and every contract in signed { unicode.name_key(contract.sponsor) != key_of(entry) })
  }

  keys = signed.map(contract => unicode.name_key(contract.sponsor))
  @entries.filter(entry => {
    entry.match_number == match_number and not keys.has(unicode.name_key(entry.sponsor))
  })
}

fn entries_of(match_number: MatchNumber, played: Ledger) -> List<Entry> {
  claim if succeeds {
    result.size == played.signed.size and are_of_match(result, match_number)
  }

  claim if succeeds {
    every sponsor, contract in played.signed {
      result[sponsor].sponsor == contract.sponsor
        and result[sponsor].promised_seconds == contract.promised_seconds
        and result[sponsor].earned_seconds.units == played.earned_time(sponsor)
    }
  }

  List.filled_by(played.signed.size, sponsor => {
    contract = played.signed[sponsor]
    earned = Milliseconds.of(played.earned(sponsor)) else fail TooLong {}
    Entry {
      match_number,
      sponsor: contract.sponsor,
      promised_seconds: contract.promised_seconds,
      earned_seconds: Seconds.units(earned),
    }
  })
}

// A sponsor that has no entries has an empty account.
pub fn Season.account(self, sponsor: Str) -> Account {
  claim result.is_of(entries_for(@entries, unicode.name_key(sponsor)))

  @accounts.get(unicode.name_key(sponsor)) else Account { sponsor }
}

// The accounts of the sponsors that have entries but no contract.
pub fn Season.former(self, signed: [Contract]) -> List<Account> {
  claim every account in result {
    account.is_of(entries_for(@entries, unicode.name_key(account.sponsor)))
  }

  // No sponsor is left out.
  claim every entry in @entries {
    (any contract in signed { unicode.name_key(contract.sponsor) == key_of(entry) })
      != (any account in result { unicode.name_key(account.sponsor) == key_of(entry) })
  }

  keys = signed.map(contract => unicode.name_key(contract.sponsor))
  @accounts.filter_map((key, account) => if keys.has(key) { none } else { account })
}

// Writes the CSV that `parse` reads.
pub fn Season.csv_text(self) -> Text {
  var sheet = csv.Writer.for_people(',', line_ending: :lf)
  sheet.write_header<Entry>()
  for entry in @entries {
    sheet.write_row([
      "{entry.match_number}",
      entry.sponsor,
      seconds_text(entry.promised_seconds.units),
      seconds_text(entry.earned_seconds.units),
    ])
  }

  sheet.take_text()
}

// Lists each entry with its balance, as CSV.
pub fn Season.statement(self) -> Text {
  var sheet = csv.Writer.for_people(',', line_ending: :lf)
  sheet.write_row(csv.column_names<Entry>() + ["made_up_seconds", "arrears_seconds"])
  for at, entry in @entries {
    sheet.write_row([
      "{entry.match_number}",
      entry.sponsor,
      entry.promised_seconds.text(),
      entry.earned_seconds.text(),
      Thousandths.units(@balances[at].made_up).text(),
      Thousandths.units(@balances[at].arrears).text(),
    ])
  }

  sheet.take_text()
}
