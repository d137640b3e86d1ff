// Finds the tokens of earlier guesses in a new one. It's an edit distance in which text decides and
// time breaks ties, so a guess can move all of its tokens by any amount and still be recognized.

import ./token { Token }

// A token to look for, at the time where it was last heard. If it's committed and has been
// corrected since, the alias is the token that took its place.
pub data Known { token: Token, is_committed: Bool, alias: Token? = none }

// How much later this is now, if `heard` is it or its alias.
pub fn Known.shift_to(self, heard: Token) -> Duration? {
  if heard.is_like(@token) { return heard.end - @token.end }
  alias = try @alias
  if heard.is_like(alias) { heard.end - alias.end } else { none }
}

// Losing track of a committed token costs the most, since it could then be released again.
const lost_committed_penalty = 2
const lost_tentative_penalty = 1
const alias_penalty = 1

// This is for passing over a new token that starts more than max_shift after the known one ends.
// Without it, a dropped "the" would pair with the next "the", however many words came between them.
const late_token_penalty = 1

data Cost { penalty: Int, distance: Duration }

Cost is Ordered

fn Cost.plus(self, penalty: Int, distance: Duration = 0s) -> Cost {
  Cost { penalty: @penalty + penalty, distance: @distance + distance }
}

type Move = pair | lose_known | pass_guessed

// Returns the position in the guess of each known token, or none if it isn't there.
pub fn find_partners(known: [Known], guess: [Token], max_shift: Duration) -> List<Size?> {
  claim result.size == known.size and are_in_order(result, guess.size)

  // A guess that begins with all of the committed texts is taken at its word, whatever its times.
  committed = known.find_where(each => not each.is_committed) else known.size
  agrees = committed <= guess.size
    and every i in 0..committed { guess[i].text == known[i].token.text }

  start = if agrees { committed } else { 0 }
  var partners = List.filled_by(start, i => some(Size(i)))
  for partner in cheapest_partners(known[start..], guess[start..], max_shift) {
    partners.push(partner.map(at => Size(start + at)))
  }

  partners
}

fn cheapest_partners(known: [Known], guess: [Token], max_shift: Duration) -> List<Size?> {
  claim result.size == known.size and are_in_order(result, guess.size)

  moves = best_moves(known, guess, max_shift)
  var partners = List<Size?>(), column: Size = 0
  for row in 0..known.size {
    invariant partners.size == row and column <= guess.size and are_in_order(partners, column)

    while column < guess.size and moves[row][column] is :pass_guessed { column += 1 }
    if column < guess.size and moves[row][column] is :pair {
      partners.push(column)
      column += 1
    } else {
      partners.push(none)
    }
  }

  partners
}

// For each row and column, the first move in the best alignment of known[row..] with
// guess[column..]. What's left of the guess after the last known token is new, and costs nothing.
fn best_moves(known: [Known], guess: [Token], max_shift: Duration) -> List<List<Move>> {
  keys = guess.map(token => token.key())
  var moves = List.filled(known.size, List.filled(guess.size + 1, Move.lose_known))
  var below = List.filled(guess.size + 1, Cost { penalty: 0, distance: 0s })
  var costs = copy below

  for row, each in reverse known {
    key = each.token.key()
    alias_key = each.alias.map(alias => alias.key())
    lost_penalty = if each.is_committed { lost_committed_penalty } else { lost_tentative_penalty }

    for column in reverse 0..=guess.size {
      var best = below[column].plus(lost_penalty), move = Move.lose_known
      if guess.get(column) is some(token) {
        is_late = token.start - each.token.end > max_shift
        passed = costs[column + 1].plus(if is_late { late_token_penalty } else { 0 })
        if passed < best { (best, move) = (passed, :pass_guessed) }

        if keys[column] == key or keys[column] == alias_key {
          // Once it has been corrected, its own text far away is no better a sign than its alias.
          is_sure = keys[column] == key and not (is_late and (alias_key else key) != key)
          penalty = if is_sure { 0 } else { alias_penalty }
          paired = below[column + 1].plus(penalty, token.distance_to(each.token))
          if paired <= best { (best, move) = (paired, :pair) }
        }
      }

      costs[column] = best
      moves[row][column] = move
    }

    swap(edit costs, edit below)
  }

  moves
}

// The partners are all below `size`, and rise, so no two known tokens share one.
pub spec fn are_in_order(partners: [Size?], size: Int) -> Bool {
  every i in 0..partners.size {
    if partners[i] is some(later) {
      later < size and every k in 0..i {
        if partners[k] is some(earlier) { earlier < later }
      }
    }
  }
}

// How much later the first token that was found is now. If none was found, nothing has moved.
pub fn first_shift(known: [Known], guess: [Token], partners: [Size?]) -> Duration {
  for i, each in known {
    if partners[i] is some(partner) and each.shift_to(guess[partner]) is some(shift) {
      return shift
    }
  }

  0s
}
