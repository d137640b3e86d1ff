const policy = Policy { guesses: 2, min_age: 500ms, max_delay: 4s }

// A token that ends at 1s, and was first guessed then.
fn seen(guesses: Count, is_boundary: Bool = true) -> Tentative {
  Tentative { token: Token { text: "a", start: 0s, end: 1s, is_boundary }, guesses, since: 1s }
}

fn reasons(take tokens: List<Tentative>, now: Duration, is_final: Bool = false) -> List<Reason> {
  Occasion { policy, now, is_final }.release(edit tokens, 0).map(each => each.reason)
}

test "agreement takes both enough guesses and enough time" {
  expect reasons([seen(2)], 1500ms) == [:agreement]
  expect reasons([seen(2)], 1499ms) == []
  expect reasons([seen(1)], 3s) == []
}

test "a token commits without agreement exactly at its maximum delay" {
  expect reasons([seen(1)], 4999ms) == []
  expect reasons([seen(1), seen(2)], 5s) == [:max_delay, :agreement]
}

test "an agreed token waits behind one that isn't" {
  expect reasons([seen(2), seen(1), seen(9)], 2s) == [:agreement]
}

test "an overdue token waits behind one that ends later" {
  late = Tentative { token: Token { text: "a", start: 0s, end: 100h }, guesses: 1, since: 1s }
  expect reasons([late, seen(1)], 9s) == []
}

test "a release stops at the last boundary among the agreed tokens" {
  expect reasons([seen(2, false), seen(2), seen(2, false), seen(1)], 2s).size == 2
  expect reasons([seen(2, false)], 2s) == []
}

test "a final guess and the maximum delay don't wait for a boundary" {
  expect reasons([seen(2), seen(1, false)], 2s, is_final: true) == [:agreement, :final_guess]
  expect reasons([seen(1, false)], 5s) == [:max_delay]
}
