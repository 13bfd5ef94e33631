// Compares whole seasons with a model, which shares no code with the program.
import server/scenarios
import ../helpers { UpToThree }
import ./support {
  Inputs, drop_warning, output_of, recording, still, table_of, uncovered_note, with_season,
}

// A match in which each of three sponsors may have a contract, with its promise and what it earns.
data Fixture { number: UpToThree, deals: [(UpToThree, UpToThree)?; 3] }

// Arrears are the most that's missing from any run of matches
// that ends with the last, which is another way to say that no surplus is banked.
test "a season's figures follow from the last run of each match" (fixtures: [Fixture; 5])
    with scenarios {
  with_season("", () => {
    var latest: [[(UpToThree, UpToThree)?; 3]; 4] = [[none; 3]; 4]
    for fixture in fixtures {
      var warnings = ""
      for sponsor, deal in latest[fixture.number] {
        if deal is some((promised, earned)) and fixture.deals[sponsor] is none {
          warnings.add(
            drop_warning("S{sponsor}", 9 + fixture.number, "{promised}.000", "{earned}.000")
          )
        }
      }

      latest[fixture.number] = fixture.deals
      var contracts = "", rotation = ""
      for sponsor, deal in fixture.deals {
        (promised, earned) = deal else continue
        contracts.add("S{sponsor},{promised},0,0\n")
        if earned > 0 {
          rotation.add("1,{3 * sponsor},{3 * sponsor + earned},S{sponsor}\n")
        }
      }

      Inputs { footage: still(9), contracts, rotation }.write()
      stdout = output_of(recording(9 + fixture.number), warnings)
      var totals = List<Text>(), owed = List<Text>()
      for sponsor in 0..3 {
        played = latest.filter_map(deals => deals[sponsor])
        missing = played.map(deal => deal.0 - deal.1)
        arrears = List.filled_by(played.size + 1, from => missing[from..].sum()).max() else 0
        shortfall = missing.sum(time => max(time, 0))
        times = [
          played.sum(deal => deal.0),
          played.sum(deal => deal.1),
          shortfall,
          shortfall - arrears,
          arrears,
        ]
        if not played.is_empty() {
          totals.push("S{sponsor} {played.size} {times.map(time => "{time}.000").join(" ")}")
        }

        if fixture.deals[sponsor] is some(deal) {
          owed.push("S{sponsor} {deal.0 + arrears}.000")
        } else if arrears > 0 {
          owed.push("S{sponsor} {arrears}.000")
        }
      }

      expect table_of(stdout, "Season").sorted() == totals
      outlooks = table_of(stdout, "Next match").filter(row => row != uncovered_note)
      expect outlooks.map(row => row.words().list()[..2].join(" ")).sorted() == owed
      expect stdout.contains(uncovered_note) == outlooks.any(row => not row.ends_with(" 0.000"))
    }
  })
}
