// Finds the tokens of earlier guesses in a new one. It's an edit distance in which text decides and
// time breaks ties, so a guess can move all of its tokens by any amount and still be recognized.

import ./token { Token }

// A token to look for, at the time where it was last heard. If it's committed and has been
// corrected since, the alias is the token that took its place.
pub data Known { token: Token, is_committed: Bool, alias: Token? = none }

// How much later this is now, if `heard` is it or its alias.
pub fn Known.shift_to(self, heard: Token) -> Duration? {
  if heard.is_like(@token) { return @token.shift_to(heard) }
  alias = try @alias
  if heard.is_like(alias) { alias.shift_to(heard) } else { none }
}

// Losing track of a committed token costs the most, since it could then be released again.
const lost_committed_penalty = 2
const lost_tentative_penalty = 1
const alias_penalty = 1

// This is for passing over a new token that starts more than max_shift after the known one ends.
// Without it, a dropped "the" would pair with the next "the", however many words came between them.
const late_token_penalty = 1

data Cost { penalty: Int, distance: Duration }

Cost is Ordered

const outside_band = Cost { penalty: Int.max_value(), distance: 0s }

fn Cost.plus(self, penalty: Int, distance: Duration = 0s) -> Cost {
  Cost { penalty: @penalty + penalty, distance: @distance + distance }
}

type Move = pair | lose_known | pass_guessed

// Returns the position in the text of each known token, or none if it isn't there. They're
// expected `shift` later than they were.
//
// Most guesses differ little from the last, so the search starts by allowing for few lost tokens.
// Each loss adds to the penalty, so a penalty within the allowance shows that more wouldn't help.
pub fn find_partners(
  known: [Known],
  text: [Token],
  max_shift: Duration,
  shift: Duration = 0s,
) -> List<Size?> {
  claim result.size == known.size and are_in_order(result, text.size)
  claim are_alike(known, text, result)

  if known.is_empty() { return [] }
  var losses = max(known.size - text.size, 0) + 2
  loop {
    decreases max(known.size - losses, 0)

    search = search_band(known, text, losses, max_shift, shift)
    if search.penalty <= losses or losses >= known.size { return follow(search.rows, text.size) }
    losses = min(search.penalty, 4 * losses)
  }
}

// The best move from each column of a row's band, which starts at the column `first`.
data Row { first: Size, moves: List<Move> }

data Search { rows: List<Row>, penalty: Int }

// For each row and column, finds how best to align known[row..] with text[column..]. It looks only
// at the band of columns that an alignment can reach if it loses at most `losses` known tokens.
// What's left of the text after the last known token is new, and costs nothing.
fn search_band(
  known: [Known],
  text: [Token],
  losses: Int,
  max_shift: Duration,
  shift: Duration,
) -> Search {
  require losses >= 1 and losses >= known.size - text.size
  claim result.rows.size == known.size
  claim every i, row in result.rows { row.pairs_alike(known[i], text) }

  keys = text.map(token => token.key())
  var rows = List.filled(known.size, Row { first: 0, moves: [] })
  var below = List.filled(text.size + 1, Cost { penalty: 0, distance: 0s })
  var costs = copy below

  for row, each in reverse known {
    expected = each.token.moved_by(shift)
    key = each.token.key()
    alias_key = each.alias.map(alias => alias.key()) else key
    lost_penalty = if each.is_committed { lost_committed_penalty } else { lost_tentative_penalty }
    first = max(row - losses, 0)
    last = min(row + text.size - known.size + losses, text.size)
    var moves = List.filled(last - first + 1, Move.lose_known)

    for column in reverse first..=last {
      var best = if column > row - losses { below[column].plus(lost_penalty) } else { outside_band }
      var move = Move.lose_known
      if text.get(column) is some(token) {
        is_late = token.start - expected.end > max_shift
        if column < last {
          passed = costs[column + 1].plus(if is_late { late_token_penalty } else { 0 })
          if passed < best { (best, move) = (passed, :pass_guessed) }
        }

        if keys[column] == key or keys[column] == alias_key {
          // Once it has been corrected, its own text far away is no better a sign than its alias.
          is_sure = keys[column] == key and (alias_key == key or not is_late)
          penalty = if is_sure { 0 } else { alias_penalty }
          paired = below[column + 1].plus(penalty, token.distance_to(expected))
          if paired <= best { (best, move) = (paired, :pair) }
        }
      }

      costs[column] = best
      moves[column - first] = move
    }

    rows[row] = Row { first, moves }
    swap(edit costs, edit below)
  }

  Search { rows, penalty: below[0].penalty }
}

fn follow(rows: [Row], text_size: Size) -> List<Size?> {
  claim result.size == rows.size and are_in_order(result, text_size)
  claim every i, partner in result {
    if partner is some(at) { rows[i].moves.get(at - rows[i].first) == :pair }
  }

  var partners = List<Size?>(), column: Size = 0
  for row in rows {
    while column < text_size and row.move_at(column) is :pass_guessed { column += 1 }
    if column < text_size and row.move_at(column) is :pair {
      partners.push(column)
      column += 1
    } else {
      partners.push(none)
    }
  }

  partners
}

fn Row.move_at(self, column: Size) -> Move {
  @moves.get(column - @first) else panic("no move leads out of the band")
}

// The partners are all below `size`, and rise, so no two known tokens share one.
pub spec fn are_in_order(partners: [Size?], size: Int) -> Bool {
  every i in 0..partners.size {
    if partners[i] is some(later) {
      later < size and every k in 0..i {
        if partners[k] is some(earlier) { earlier < later }
      }
    }
  }
}

// How much later the first token that was found is now. If none was found, nothing has moved. The
// tokens before text[seam] were kept from earlier guesses, so they don't show how the latest one
// moved.
pub fn first_shift(known: [Known], text: [Token], seam: Size, partners: [Size?]) -> Duration {
  claim every limit: Duration {
    if move_at_most(known, text, limit) { result <= limit }
  }

  for i, each in known {
    if partners[i] is some(partner)
        and partner >= seam
        and each.shift_to(text[partner]) is some(shift) {
      return shift
    }
  }

  0s
}

// How far a guess has moved as a whole, if it's plainly more than the max_shift that's allowed for
// anyway. That goes by the first word that has kept its position and comes nowhere else, since
// equal words could be mixed up.
pub fn far_shift(heard: [Token], text: [Token], max_shift: Duration) -> Duration {
  claim result == 0s or result.abs() > max_shift

  var counts = Map<Text, Int>()
  for at, was in heard.first_items(text.size) {
    if not text[at].is_like(was) { continue }
    shift = was.shift_to(text[at])
    if shift.abs() <= max_shift { break }
    if counts.is_empty() {
      for token in heard + text { counts.increment(token.key()) }
    }

    if counts.get(was.key()) == 2 { return shift }
  }

  0s
}

// Whether text[at] is the same word as the token or its alias.
pub spec fn Known.is_at(self, text: [Token], at: Int) -> Bool {
  0 <= at < text.size
    and (text[at].is_like(@token) or (@alias is some(alias) and text[at].is_like(alias)))
}

pub spec fn are_alike(known: [Known], text: [Token], partners: [Size?]) -> Bool {
  partners.size == known.size and every i, partner in partners {
    if partner is some(at) { known[i].is_at(text, at) }
  }
}

spec fn Row.pairs_alike(self, known: Known, text: [Token]) -> Bool {
  every i, move in @moves {
    if move is :pair { known.is_at(text, @first + i) }
  }
}

pub spec fn move_at_most(known: [Known], text: [Token], limit: Duration) -> Bool {
  limit >= 0s and every each in known {
    each.token.moves_at_most(text, limit)
      and if each.alias is some(alias) { alias.moves_at_most(text, limit) }
  }
}
