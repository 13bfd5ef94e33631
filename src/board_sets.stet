// A set of boards, with a bit for each.
import masks
import ./shapes { Board }

pub data BoardSet { words: [u64; 4] = [0; 4] }

pub fn BoardSet.has(self, board: Board) -> Bool { (@words[board / 64] >> (board % 64)) & 1 == 1 }

pub fn BoardSet.toggle(edit self, board: Board) { @words[board / 64] ^= u64(1) << (board % 64) }

// Visits the boards in order of their numbers.
pub inline fn BoardSet.each(self, visit: fn(Board)) {
  for at, word in @words {
    var remaining = word
    while remaining != 0 {
      visit(64 * at + masks.first_set_bit(remaining))
      remaining = masks.clear_first_set_bit(remaining)
    }
  }
}

test "a set holds the boards that were toggled an odd number of times" (toggled: List<Board>) {
  var set = BoardSet {}, visited = List<Board>()
  for board in toggled { set.toggle(board) }
  set.each(board => visited.push(board))
  expect visited == Set.of(toggled)
    .keys()
    .sorted()
    .filter(board => { toggled.count(other => other == board) % 2 == 1 })
  for board in toggled { expect set.has(board) == visited.has(board) }
}
