// What the club has promised each sponsor.
import csv
import unicode
import ./shapes { Screen }
import ./sheets { Invalid }
import ./timing { Seconds }

pub type TenThousandths = Decimal(4)
pub type Percent = TenThousandths where 0 <= it <= 100
pub type Name = Text where not it.is_blank(), "can't be blank"

pub data Contract {
  sponsor: Name,
  promised_seconds: Seconds,  // for each match
  min_area_percent: Percent,  // of the screen, for one board
  min_seconds: Seconds,       // for one appearance
}

pub Contract is csv.Csv

// A sponsor is known by the position of its contract in the list.
pub type Sponsor = Size

// The fewest pixels with which a board is large enough. A board that's off screen never is.
pub fn Contract.min_pixels(self, screen: Screen) -> Int {
  claim every pixels: Size {
    (pixels >= result)
      == (pixels > 0
        and pixels * 100 * 10_000 >= @min_area_percent.units * screen.width * screen.height)
  }

  max((@min_area_percent.units * screen.pixels()).ceil_div(1_000_000), 1)
}

// The milliseconds that are missing from the promise.
pub fn Contract.shortfall(self, earned: Int) -> Int {
  claim result >= 0, earned + result >= @promised_seconds.units
  claim result == 0 or earned + result == @promised_seconds.units

  max(@promised_seconds.units - earned, 0)
}

// Finds a sponsor's contract, whatever the case of its name.
pub fn find(contracts: [Contract], name: Str) -> Sponsor? {
  // Names are usually spelled the same way, and then there's no need to fold them.
  if contracts.find_where(contract => contract.sponsor == name) is some(sponsor) { return sponsor }

  key = unicode.name_key(name)
  contracts.find_where(contract => unicode.name_key(contract.sponsor) == key)
}

pub fn parse(bytes: [u8]) -> List<Contract> {
  var contracts = List<Contract>()
  sheets.each_row<Contract>(bytes, contract => {
    if find(contracts, contract.sponsor) is not none {
      fail Invalid { message: "{contract.sponsor} already has a contract" }
    }

    contracts.push(contract)
  })

  contracts
}
