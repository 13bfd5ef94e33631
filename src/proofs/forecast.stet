// Why adding up what each board adds to those before it counts each frame once.
part of forecast

// A board's word, without the bits of the other boards in `held` that are below `end`.
spec fn Earnings.unshared(self, board: Board, held: BoardSet, end: Int, at: Int) -> u64 {
  require 1 <= end <= 256
  decreases end

  if end == 1 { return @word(board, at) }
  lower = @unshared(board, held, end - 1, at)
  if held.holds(end - 1) and end - 1 != board { lower & ~@word(end - 1, at) } else { lower }
}

// What a board adds to the others, in its first few words.
spec fn Earnings.frames_added(self, board: Board, held: BoardSet, words: Int) -> Int {
  require words <= @frames_per_bit.size

  range_list(0, words).sum(at => @unshared(board, held, 256, at).count_ones() * @frames_per_bit[at])
}

proof fn Earnings.skips_absent(self, board: Board, held: BoardSet, from: Int, to: Int, at: Int) {
  require 1 <= from <= to <= 256, every other in from..to { not held.holds(other) }
  claim @unshared(board, held, to, at) == @unshared(board, held, from, at)
}

proof fn Earnings.unshared_bit(self, board: Board, held: BoardSet, end: Int, at: Int, bit: Int) {
  require 1 <= end <= 256, 0 <= bit < 64
  decreases end
  claim has_bit(@unshared(board, held, end, at), bit)
    == (has_bit(@word(board, at), bit) and every other in 1..end {
      other == board or not held.holds(other) or not has_bit(@word(other, at), bit)
    })

  if end > 1 { @unshared_bit(board, held, end - 1, at, bit) }
}

proof fn ones_are_counted(word: u64) {
  claim word.count_ones() == range_list(0, 64).count(bit => has_bit(word, bit))
}

spec fn Earnings.bits_of(self, boards: [Board], at: Int) -> Int {
  range_list(0, 64).count(bit => any board in boards { has_bit(@word(board, at), bit) })
}

proof fn Earnings.one_more_word(self, boards: [Board], held: BoardSet, board: Board, at: Int) {
  require not boards.has(board), every each in 1..256 { held.holds(each) == boards.has(each) }
  claim @bits_of(boards + [board], at)
    == @bits_of(boards, at) + @unshared(board, held, 256, at).count_ones()
  claim if at >= @words(board).size { @unshared(board, held, 256, at).count_ones() == 0 }

  added = @unshared(board, held, 256, at)
  ones_are_counted(added)
  prove every bit in 0..64 {
    has_bit(added, bit)
      == (has_bit(@word(board, at), bit)
        and not any other in boards { has_bit(@word(other, at), bit) })
  } by {
    @unshared_bit(board, held, 256, at, bit)
  }

  counts_add(
    range_list(0, 64),
    bit => any other in boards { has_bit(@word(other, at), bit) },
    bit => has_bit(added, bit),
    bit => any other in boards + [board] { has_bit(@word(other, at), bit) },
  )
}

proof fn counts_add(xs: [Int], f: fn(Int) -> Bool, g: fn(Int) -> Bool, either: fn(Int) -> Bool) {
  require every x in xs { Int(either(x)) == Int(f(x)) + Int(g(x)) }
  claim xs.count(either) == xs.count(f) + xs.count(g)
}

proof fn Earnings.one_more_board(self, boards: [Board], held: BoardSet, board: Board) {
  require not boards.has(board), every each in 1..256 { held.holds(each) == boards.has(each) }
  claim @frames_of(boards + [board])
    == @frames_of(boards) + @frames_added(board, held, @words(board).size)

  prove every at in 0..@frames_per_bit.size {
    @bits_of(boards + [board], at)
        == @bits_of(boards, at) + @unshared(board, held, 256, at).count_ones()
      and (at < @words(board).size or @unshared(board, held, 256, at).count_ones() == 0)
  } by {
    @one_more_word(boards, held, board, at)
  }

  prove every end in 0..@frames_per_bit.size + 1 {
    range_list(0, end).sum(at => @bits_of(boards + [board], at) * @frames_per_bit[at])
      == range_list(0, end).sum(at => @bits_of(boards, at) * @frames_per_bit[at])
        + @frames_added(board, held, min(end, @words(board).size))
  }
}
