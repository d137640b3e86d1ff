// Rules about several calls, in terms of what a user passes and gets back.

import ./core/survival { inherits, is_steady, keep_records }
import ./core/window { Window }
import ./settled { Guess, Policy, Settler, Token, records }

// Agreement can be reached: words that two guesses have alike commit, in order, with no final guess
// and whatever their times.
pub fn two_guesses_agree(
  first: List<Token>,
  second: List<Token>,
  policy: Policy,
  now: Duration,
) -> Bool {
  require policy.guesses <= 2 and now >= policy.min_age
  require first.size == second.size
    and every i, each in second { each.text == first[i].text and each.is_boundary }
  require every each in first { 0s <= each.start <= each.end }
  require every each in second { 0s <= each.start <= each.end }
  claim succeeds and result

  var settler = Settler.new(policy)
  early = settler.offer(Guess { from: 0s, tokens: first }, 0s)
  spec done = early.committed.size
  prove early.committed.map(each => each.token) + early.tentative.map(each => each.token) == first
  late = settler.offer(Guess { from: 0s, tokens: second }, now)
  prove late.committed.map(each => each.token) + late.tentative.map(each => each.token)
    == second[done..]
  spec after = records(late)
  prove keep_records(early.tentative, after, Window {}, done) by {
    prove after.map(each => each.token) == second[done..]
  }

  spec next = late.committed.size
  prove if late.tentative.first() is some(waiting) {
    waiting == after[next] and waiting.token == second[done + next] and waiting.token.is_boundary
  }

  prove if late.tentative.first() is some(waiting) { waiting.since == 0s and waiting.guesses >= 2 }
  late.tentative == [] and late.committed.map(each => each.token) == second[early.committed.size..]
}
