// Keeps each sponsor's account across a season's matches.
import csv
import unicode
import ./contracts { Contract, Name }
import ./ledger { Ledger }
import ./sheets { Invalid }
import ./timing { Milliseconds, Seconds, Thousandths, TooLong, seconds_text }

pub type MatchNumber = Int where 1 <= it <= 9999

// One sponsor in one match, which is a row of the season file.
pub data Entry {
  match_number: MatchNumber,
  sponsor: Name,
  promised_seconds: Seconds,
  earned_seconds: Seconds,
}

pub Entry is csv.Csv { match_number as "match" }

// The milliseconds that an entry made up, and the sponsor's arrears after it.
data Balance { made_up: Milliseconds, arrears: Milliseconds }

// A sponsor's totals, with times in milliseconds.
pub data Account {
  sponsor: Text,
  last_match: Int = 0,
  matches: Int = 0,
  promised: Int = 0,
  earned: Int = 0,
  shortfall: Int = 0,
  made_up: Int = 0,
  arrears: Milliseconds = 0,
}

// Adds the sponsor's next match.
fn Account.add(edit self, entry: Entry) -> Balance {
  if entry.match_number == @last_match {
    fail Invalid { message: "{entry.sponsor} is in match {entry.match_number} twice" }
  }

  (promised, earned) = (entry.promised_seconds.units, entry.earned_seconds.units)
  shortfall = max(promised - earned, 0)
  made_up = min(max(earned - promised, 0), @arrears)
  @arrears = Milliseconds.of(@arrears + shortfall - made_up) else fail Invalid {
    message: "{entry.sponsor}'s arrears pass 1000000 seconds in match {entry.match_number}",
  }

  @last_match = entry.match_number
  @matches += 1
  @promised += promised
  @earned += earned
  @shortfall += shortfall
  @made_up += made_up
  Balance { made_up, arrears: @arrears }
}

// Only the entries are saved. The rest is worked out afresh, so it can't depend on past runs.
pub type Season {
  pub readonly entries: List<Entry>,  // in order of match
  balances: List<Balance>,            // by entry
  accounts: Map<Text, Account>,       // by name_key, and ordered and spelled by first entry
}

// Takes entries that are in order of match.
fn Season.of(take entries: List<Entry>) -> Season {
  var balances = List<Balance>(), accounts = Map<Text, Account>()
  for entry in entries {
    key = unicode.name_key(entry.sponsor)
    edit account = accounts.get_or_insert(key, Account { sponsor: entry.sponsor })
    balances.push(account.add(entry))
  }

  Season { entries, balances, accounts }
}

pub fn parse(bytes: [u8]) -> Season {
  var entries = List<Entry>()
  sheets.each_row<Entry>(bytes, others: :refused, entry => entries.push(entry))
  entries.sort_by(entry => entry.match_number)
  Season.of(entries)
}

// The season with this match's figures, in place of any that it had under that number.
pub fn Season.with_match(self, match_number: MatchNumber, played: Ledger) -> Season {
  var entries = @entries.filter(entry => entry.match_number < match_number)
  for sponsor, contract in played.signed {
    earned = Milliseconds.of(played.earned(sponsor)) else fail TooLong {}
    entries.push(Entry {
      match_number,
      sponsor: contract.sponsor,
      promised_seconds: contract.promised_seconds,
      earned_seconds: Seconds.units(earned),
    })
  }

  Season.of(entries + @entries.filter(entry => entry.match_number > match_number))
}

// A sponsor that has no entries has an empty account.
pub fn Season.account(self, sponsor: Str) -> Account {
  @accounts.get(unicode.name_key(sponsor)) else Account { sponsor }
}

// The accounts of the sponsors that have entries but no contract.
pub fn Season.former(self, signed: [Contract]) -> List<Account> {
  keys = signed.map(contract => unicode.name_key(contract.sponsor))
  @accounts.filter_map((key, account) => if keys.has(key) { none } else { account })
}

// Writes the CSV that `parse` reads.
pub fn Season.csv_text(self) -> Text {
  var sheet = csv.Writer.for_people(',', line_ending: :lf)
  sheet.write_header<Entry>()
  for entry in @entries {
    sheet.write_row([
      "{entry.match_number}",
      entry.sponsor,
      seconds_text(entry.promised_seconds.units),
      seconds_text(entry.earned_seconds.units),
    ])
  }

  sheet.take_text()
}

// Lists each entry with its balance, as CSV.
pub fn Season.statement(self) -> Text {
  var sheet = csv.Writer.for_people(',', line_ending: :lf)
  sheet.write_row(csv.column_names<Entry>() + ["made_up_seconds", "arrears_seconds"])
  for at, entry in @entries {
    sheet.write_row([
      "{entry.match_number}",
      entry.sponsor,
      entry.promised_seconds.text(),
      entry.earned_seconds.text(),
      Thousandths.units(@balances[at].made_up).text(),
      Thousandths.units(@balances[at].arrears).text(),
    ])
  }

  sheet.take_text()
}
