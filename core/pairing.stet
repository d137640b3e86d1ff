// Pairs old tokens with those of a guess, keeping the order of both. partners[at] is the position
// in the guess of the old token at `at`.

// Pairs each token of the guess that has no partner with the first old one that matches it, among
// those that keep the pairs in order.
pub fn pair_up(edit partners: List<Size?>, guess_size: Size, matches: pure fn(Size, Size) -> Bool) {
  claim partners.size == (old partners).size and every at, partner in partners {
    partner == (old partners)[at]
      or ((old partners)[at] is none and partner is some(i) and i < guess_size and matches(at, i))
  }

  // The guess's first token gets the first match that it can.
  claim every at in 0..partners.size {
    if guess_size > 0 and matches(at, 0) {
      any k, partner in partners { partner is not none and (k <= at or (old partners)[k] == 0) }
    }
  }

  // If each token can only match the old one that's `first` further on, then it does, and once they
  // all have, nothing is left to pair.
  claim every first in 0..partners.size {
    if are_in_line(old partners, first)
        and (every at in 0..partners.size {
          every i in 0..guess_size {
            if matches(at, i) { at == first + i }
          }
        }) {
      every at in first..min(partners.size, first + guess_size) {
        if matches(at, at - first) { partners[at] == at - first }
      }
    }
  }

  claim every first in 0..partners.size {
    if are_one_for_one(old partners, first) { partners == old partners }
  }

  var start: Size = 0, stop = next_paired(partners, 0)
  for i in 0..guess_size {
    invariant start <= stop <= partners.size and every at in start..stop { partners[at] is none }
    invariant stop == partners.size or partners[stop] is not none
    invariant if i == 0 {
      start == 0 and partners == old partners
    } else {
      every at in 0..partners.size {
        if matches(at, 0) {
          any k, partner in partners { partner is not none and (k <= at or (old partners)[k] == 0) }
        }
      }
    }

    invariant every first in 0..partners.size {
      if are_in_line(old partners, first)
          and (every at in 0..partners.size {
            every k in 0..guess_size {
              if matches(at, k) { at == first + k }
            }
          }) {
        are_in_line(partners, first)
          and start <= first + i
          and (first + i <= stop or stop == partners.size)
          and every at in first..min(partners.size, first + i) {
            if matches(at, at - first) { partners[at] == at - first }
          }
      }
    }

    invariant every first in 0..partners.size {
      if are_one_for_one(old partners, first) {
        partners == old partners
          and stop == min(first + i, partners.size)
          and (i == 0 or start == stop)
      }
    }

    if stop < partners.size and partners[stop] == i {
      start = stop + 1
      stop = next_paired(partners, start)
      continue
    }

    spec was = partners
    spec lowest = start
    for at in start..stop {
      invariant partners == was and start == lowest and every k in lowest..at { not matches(k, i) }

      if matches(at, i) {
        partners[at] = i
        start = at + 1
        break
      }
    }

    prove every at in lowest..stop {
      if matches(at, i) and every k in lowest..at { not matches(k, i) } { partners[at] == i }
    }
  }
}

fn next_paired(partners: [Size?], start: Size) -> Size {
  start
    + (partners[start..].find_where(partner => partner is not none) else (partners.size - start))
}

// Each partner is `first` before its old token.
pub spec fn are_in_line(partners: [Size?], first: Int) -> Bool {
  every at, partner in partners {
    if partner is some(i) { at == first + i }
  }
}

// So they are, and every old token from `first` on has one.
pub spec fn are_one_for_one(partners: [Size?], first: Int) -> Bool {
  are_in_line(partners, first)
    and every at in max(first, 0)..partners.size { partners[at] is not none }
}
