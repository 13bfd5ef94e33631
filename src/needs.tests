import sim

fn any_time() -> Int { Sim.below(sim.one_of([3, 1000, 1_000_000, 1_000_000_001])) }

fn any_relief() -> Relief {
  debt = Debt { promised: any_time(), make_up: any_time() }
  near = sim.one_of([0, debt.promised, debt.total(), any_time()])
  before = max(near - Sim.below(3), 0)
  debt.relief(before, before + any_time())
}

fn Need.as_float(self) -> F64 {
  F64(@promise) * promise_weight + F64(@make_up) * make_up_weight + F64(@margin)
}

test "a relief is within its bounds, and under the ceiling" (_run: u8) {
  relief = any_relief()
  exact = relief.exact().as_float()
  expect relief.low <= exact <= relief.high
  expect exact <= relief.debt.ceiling(relief.before).at(F64(relief.after - relief.before - 1))
}

test "reliefs compare as the exact needs do, even when they nearly tie" (_run: u8) {
  one = any_relief()
  nudged = Debt { ..one.debt, make_up: max(one.debt.make_up - Sim.below(2), 0) }
  shift = Sim.below(2)
  for other in [no_relief, any_relief(), nudged.relief(one.before + shift, one.after + shift)] {
    expect one.exceeds(other) == (one.exact() > other.exact())
    expect other.exceeds(one) == (other.exact() > one.exact())
  }
}
