// Which sponsor each board shows, and when.
import csv
import ./contracts { Contract, Sponsor }
import ./shapes { Board }
import ./sheets { Invalid }
import ./timing { FrameRate, Milliseconds, Periods, Seconds, frames_before, seconds_text }

// A board shows a sponsor from one time up to, but not including, another.
pub data Booking { board: Board, from: Milliseconds, to: Milliseconds, sponsor: Sponsor }
  where from < to

pub type Rotation { pub readonly bookings: List<Booking> }
  // No board is ever given to two sponsors at once.
  claim every i in 0..@bookings.size {
    every j in 0..i {
      @bookings[i].board != @bookings[j].board
        or @bookings[j].to <= @bookings[i].from
        or @bookings[i].to <= @bookings[j].from
    }
  }

  // The bookings are in order of board and then time, which `look_up` relies on.
  claim is_in_order(@bookings)

pub data DoubleBooking { board: Board, at: Milliseconds }

fn Booking.precedes(self, next: Booking) -> Bool {
  @board < next.board or (@board == next.board and @to <= next.from)
}

// Puts the bookings in order of board and then time, and fails if any two overlap.
pub fn Rotation.of(take bookings: List<Booking>) -> Rotation {
  claim if succeeds { is_permutation(result.bookings, bookings) }

  bookings.sort_by(booking => (booking.board, booking.from))
  for next in 1..bookings.size {
    if not bookings[next - 1].precedes(bookings[next]) {
      fail DoubleBooking { board: bookings[next].board, at: bookings[next].from }
    }
  }

  Rotation { bookings }
}

// The board shows the sponsor at the moment when this frame is filmed.
pub spec fn Rotation.shows(self, rate: FrameRate, board: Int, frame: Int, sponsor: Int) -> Bool {
  any booking in @bookings {
    booking.board == board
      and booking.sponsor == sponsor
      and frames_before(booking.from, rate) <= frame < frames_before(booking.to, rate)
  }
}

// What a board shows up to, but not including, some frame.
pub data Showing { sponsor: Sponsor? = none, until: Int = 0 }

// From this frame until it runs out, `showing` is just what the rotation has on the board.
pub spec fn Rotation.agrees(
  self,
  rate: FrameRate,
  board: Int,
  from: Int,
  showing: Showing,
) -> Bool {
  every frame in from..showing.until {
    every sponsor: Sponsor {
      @shows(rate, board, frame, sponsor) == (showing.sponsor == sponsor)
    }
  }
}

pub fn Rotation.look_up(self, rate: FrameRate, board: Board, frame: Size) -> Showing {
  claim result.until > frame, @agrees(rate, board, frame, result)

  // Later times never have earlier frames, so the bookings are in order of frames too.
  prove every early: Milliseconds {
    every late: Milliseconds {
      if early <= late { frames_before(early, rate) <= frames_before(late, rate) }
    }
  }

  next = @bookings.partition_point(booking => {
    booking.board < board or (booking.board == board and frames_before(booking.to, rate) <= frame)
  })

  if @bookings.get(next) is some(booking) and booking.board == board {
    start = frames_before(booking.from, rate)
    if frame < start { return Showing { until: start } }
    return Showing { sponsor: booking.sponsor, until: frames_before(booking.to, rate) }
  }

  Showing { until: Int.max_value() }
}

// What each board shows during one period, by board number. It may stop before the last board.
pub type Lineup = List<Sponsor?>

// A slot is one board for one period.
spec fn Booking.fills(self, periods: Periods, period: Int) -> Bool {
  @from == period * periods.length
    and @to == min((period + 1) * periods.length, periods.match_length)
}

pub spec fn Rotation.gives(self, periods: Periods, period: Int, board: Int, sponsor: Int) -> Bool {
  any booking in @bookings {
    booking.board == board and booking.sponsor == sponsor and booking.fills(periods, period)
  }
}

pub spec fn lists(lineup: Lineup, board: Int, sponsor: Int) -> Bool {
  0 <= board < lineup.size and lineup[board] is some(holder) and holder == sponsor
}

// Makes a booking for each slot that has a sponsor.
pub fn Rotation.of_lineups(periods: Periods, lineups: [Lineup]) -> Rotation {
  require lineups.size == periods.count()
  claim every period, lineup in lineups {
    every board in 1..256 {
      every sponsor: Sponsor {
        result.gives(periods, period, board, sponsor) == lists(lineup, board, sponsor)
      }
    }
  }

  // It books nothing but whole slots.
  claim every booking in result.bookings { is_listed(booking, periods, lineups) }

  var bookings = List<Booking>()
  for board in 1..256 {
    invariant is_in_order(bookings) and every booking in bookings { booking.board < board }
    invariant every booking in bookings { is_listed(booking, periods, lineups) }

    for period, lineup in lineups {
      if board >= lineup.size { continue }
      sponsor = lineup[board] else continue
      bookings.push(Booking {
        board,
        from: periods.start(period),
        to: periods.start(period + 1),
        sponsor,
      })
    }
  }

  Rotation { bookings }
}

spec fn is_listed(booking: Booking, periods: Periods, lineups: [Lineup]) -> Bool {
  any period, lineup in lineups {
    booking.fills(periods, period) and lists(lineup, booking.board, booking.sponsor)
  }
}

spec fn is_in_order(bookings: [Booking]) -> Bool {
  every i in 0..bookings.size {
    every j in 0..i { bookings[j].precedes(bookings[i]) }
  }
}

data Row { board: Board, from_seconds: Seconds, to_seconds: Seconds, sponsor: Text }
Row is csv.Csv

pub fn parse(bytes: [u8], signed: [Contract]) -> Rotation {
  var bookings = List<Booking>()
  sheets.each_row<Row>(bytes, row => {
    sponsor = contracts.find(signed, row.sponsor)
      else fail Invalid { message: "\"{row.sponsor}\" has no contract" }
    (from, to) = (row.from_seconds.units, row.to_seconds.units)
    if to <= from {
      fail Invalid { message: "to_seconds must be after from_seconds" }
    }

    bookings.push(Booking { board: row.board, from, to, sponsor })
  })

  Rotation.of(bookings) catch e {
    fail Invalid { message: "board {e.board} is booked twice at {seconds_text(e.at)} seconds" }
  }
}

// Writes the CSV that `parse` reads.
pub fn Rotation.csv_text(self, signed: [Contract]) -> Text {
  var sheet = csv.Writer.for_people(',', line_ending: :lf)
  sheet.write_header<Row>()
  for booking in @bookings {
    sheet.write_row([
      "{booking.board}",
      seconds_text(booking.from),
      seconds_text(booking.to),
      signed[booking.sponsor].sponsor,
    ])
  }

  sheet.take_text()
}
