// How the accounts and balances stand for a season's entries.
part of season

// These are the entries that the account has added up.
pub spec fn Account.is_of(self, own: [Entry]) -> Bool {
  @matches == own.size
    and @promised == own.sum(entry => entry.promised_seconds.units)
    and @earned == own.sum(entry => entry.earned_seconds.units)
    and @shortfall == shortfall_of(own)
    and @made_up == made_up_in(own)
    and @arrears == arrears_after(own)
}

spec fn Balance.is_of(self, entry: Entry, earlier: [Entry]) -> Bool {
  @made_up == made_up_by(entry, earlier) and @arrears == arrears_after(earlier + [entry])
}

spec fn are_balances_of(balances: [Balance], entries: [Entry]) -> Bool {
  balances.size == entries.size and every at, entry in entries {
    balances[at].is_of(entry, entries_for(entries[..at], key_of(entry)))
  }
}

// There's an account for just the sponsors that have entries.
spec fn are_accounts_of(accounts: Map<Text, Account>, entries: [Entry]) -> Bool {
  every key: Text {
    own = entries_for(entries, key)
    match accounts.get(key) {
      some(account) =>
        own.size > 0 and account.is_of(own) and unicode.name_key(account.sponsor) == key
      none => own.size == 0
    }
  }
}
