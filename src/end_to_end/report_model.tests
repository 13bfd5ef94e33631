// Compares whole reports with a model. It shares no code with the program or its plain versions,
// and reads only what the program prints and saves.
import server/scenarios { read_file }
import ../helpers { UpToThree }
import ./support { Inputs, output_of, report_command, seconds, table_of, with_inputs }

// A match at three frames a second, so that times have to be rounded. Each item is for a frame, and
// has the pixels of boards 1 and 2.
type Sizes = List<[UpToThree; 2]> where 1 <= it.size <= 18

data Deal { promised: u8, min_pixels: UpToThree, min_frames: UpToThree }

fn Deal.promised_time(self) -> Int { 37 * Int(@promised) }

// Takes each board's pixels in each frame, or none where it isn't the sponsor's. It fills the gaps
// that may be bridged, and keeps the runs that are long enough.
fn Deal.earning(self, boards: [List<UpToThree?>], bridge: UpToThree) -> List<Bool> {
  large = boards.map(sizes => sizes.map(size => (size else 0) >= max(@min_pixels, 1)))
  is_large = List.filled_by(boards[0].size, at => large.any(flags => flags[at]))
  numbers = List.filled_by(boards.size, board => board)
  var flags = copy is_large
  for end in 0..flags.size {
    for start in max(end - bridge, 1)..end {
      gap = List.filled_by(end - start, at => start + at)
      beside = numbers.filter(board => large[board][start - 1] or large[board][end])
      is_blank = is_large[start - 1] and is_large[end] and gap.all(at => {
        boards.all(sizes => (sizes[at] else 0) == 0) and beside.any(board => boards[board][at] == 0)
      })

      is_one_board = numbers.any(board => {
        large[board][start - 1] and large[board][end] and gap.all(at => boards[board][at] == 0)
      })

      if is_blank or is_one_board {
        for at in gap { flags[at] = true }
      }
    }
  }

  flags.chunks_by(flag => flag).flat_map(run => run.map(flag => flag and run.size >= @min_frames))
}

// What the saved rotation is worth to the sponsor, with slots of a second.
fn plain_forecast(sizes: Sizes, deal: Deal, sponsor: Int, saved: Str, bridge: UpToThree) -> Int {
  var total = 0, usable_frames = 0
  match_length = sizes.size * 1000 / 3
  for second in 0..match_length.ceil_div(1000) {
    if sizes.size - 3 * second < deal.min_frames { continue }
    usable_frames += min(3, sizes.size - 3 * second)
    var earns = List.filled(sizes.size, false)
    for board in 1..=2 {
      if not saved.lines()
          .any(row => row.starts_with("{board},{second},") and row.ends_with(",S{sponsor}")) {
        continue
      }

      own: List<UpToThree?> = sizes.map(pixels => pixels[board - 1])
      for frame, flag in own.chunks(3).list().flat_map(slot => deal.earning([slot], bridge)) {
        earns[frame] = earns[frame] or flag
      }
    }

    total += min(1000, match_length - 1000 * second) * earns.count(flag => flag)
  }

  if usable_frames == 0 { 0 } else { total / usable_frames }
}

test "a report's figures follow from its inputs and the rotation that it saves" (
  sizes: Sizes,
  deals: [Deal; 2],
  owners: [[Bool; 2]; 6],
  bridge: UpToThree,
) with scenarios {
  frames = sizes.map(pixels => {
    labels = ("1".repeat(pixels[0]) + "2".repeat(pixels[1])).pad_end(10, '0')
    "{labels[..5]}/{labels[5..]}"
  })

  var contracts = ""
  for sponsor, deal in deals {
    contracts.add("S{sponsor},{seconds(deal.promised_time())},{10 * deal.min_pixels},")
    contracts.add("{seconds(deal.min_frames * 1000 / 3)}\n")
  }

  var rotation = ""
  for second, lineup in owners {
    for at, owner in lineup {
      rotation.add("{at + 1},{second},{second + 1},S{Int(owner)}\n")
    }
  }

  with_inputs(Inputs { footage: frames.join(" "), contracts, rotation }, () => {
    stdout = output_of(report_command("--bridge {bridge} --slot 1 --out next.csv", fps: "3"))
    saved = read_file("next.csv") else panic("nothing was saved")

    var is_covered = true
    for sponsor, deal in deals {
      own: List<List<UpToThree?>> = List.filled_by(
        2,
        at => List<UpToThree?>.filled_by(sizes.size, frame => {
          if Int(owners[frame / 3][at]) == sponsor { sizes[frame][at] } else { none }
        }),
      )

      (promised, earned) =
        (deal.promised_time(), deal.earning(own, bridge).count(flag => flag) * 1000 / 3)
      shortfall = max(promised - earned, 0)
      expect table_of(stdout, "Screen time")[sponsor].words().list()[1..4].join(" ")
        == [promised, earned, shortfall].map(time => seconds(time)).join(" ")

      (owed, expected) = (promised + shortfall, plain_forecast(sizes, deal, sponsor, saved, bridge))
      slots = saved.count(",S{sponsor}\n")
      expect table_of(stdout, "Next match")[sponsor]
        == "S{sponsor} {seconds(owed)} {slots} {seconds(expected)} {seconds(max(owed - expected, 0))}"
      is_covered = is_covered and expected >= owed
    }

    expect stdout.contains("isn't expected to cover") == not is_covered
  })
}
