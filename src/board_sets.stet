// A set of boards, with a bit for each.
import masks
import ./shapes { Board }

pub data BoardSet { words: [u64; 4] = [0; 4] }

pub spec fn BoardSet.holds(self, board: Int) -> Bool {
  0 <= board < 256 and has_bit(@words[board / 64], board % 64)
}

pub fn BoardSet.has(self, board: Board) -> Bool {
  claim result == @holds(board)

  (@words[board / 64] >> (board % 64)) & 1 == 1
}

pub fn BoardSet.is_empty(self) -> Bool {
  claim result == every board in 0..256 { not @holds(board) }

  @words[0] | @words[1] | @words[2] | @words[3] == 0
}

pub fn BoardSet.toggle(edit self, board: Board) {
  claim every other in 0..256 {
    @holds(other) == ((old self).holds(other) != (other == board))
  }

  @words[board / 64] ^= u64(1) << (board % 64)
}

// Removes the board with the lowest number, and returns it.
pub inline fn BoardSet.pop(edit self) -> Board? {
  claim if result is some(board) { (old self).holds(board) }
  claim every lower in 0..(result else 256) { not (old self).holds(lower) }
  claim every other in 0..256 {
    @holds(other) == ((old self).holds(other) and result != other)
  }

  for at in 0..4 {
    word = @words[at]
    if word == 0 { continue }
    @words[at] = masks.clear_first_set_bit(word)
    return 64 * at + masks.first_set_bit(word)
  }

  none
}

test "a set holds the boards that were toggled an odd number of times" (toggled: List<Board>) {
  var set = BoardSet {}, visited = List<Board>()
  for board in toggled { set.toggle(board) }
  var rest = copy set
  while rest.pop() is some(board) { visited.push(board) }
  expect visited == Set.of(toggled)
    .keys()
    .sorted()
    .filter(board => { toggled.count(other => other == board) % 2 == 1 })
  for board in toggled { expect set.has(board) == visited.has(board) }
}
