// Examples of the limits that README.md gives, with today's answers. Those aren't the right ones,
// so if an answer gets better, change it here and take the limit out of README.md. The times in the
// texts are in ms.

import ../core/helpers { timed }
import ./session { Session, shown }

// The words commit by agreement, under the default policy.
fn having_committed(line: Str) -> Session {
  var session = Session.new()
  for now in [1500ms, 2s] { _ = session.hear(now, line) }
  expect session.viewer.committed.size == timed(line).size
  session
}

test "limit: a closed word of no length is released again" {
  var session = Session.new()
  _ = session.hear(300ms, "hi 0-300, . 300-300", is_final: true)
  expect shown(session.hear(600ms, ". 300-300, Ann 300-600", from: 300ms, is_final: true))
    == ". Ann |"
}

test "limit: a window's first word comes in both spellings if it's respelled as the next" {
  var session = Session.new()
  _ = session.hear(900ms, "I 0-200, know 200-500, hat 500-700, that 700-900", until: 500ms)
  line = "that 500-700, that 700-900, works 900-1200"
  expect shown(session.hear(1200ms, line, from: 500ms, is_final: true)) == "hat that that works |"
}

test "limit: a word that misses one guess can come only in a correction" {
  var session = Session.new()
  _ = session.say(600ms, "please call")
  _ = session.say(1200ms, "please call me back")
  update = session.say(1700ms, "please call _ back")
  expect shown(update) == "back |" and update.committed[0].index == 2
  expect shown(session.say(2200ms, "please call me back", is_final: true)) == "| [2 back>me back]"
}

test "limit: respelling a window's first word as the one before it can lose a tentative word" {
  var session = Session.new()
  _ = session.hear(1s, "dial 0-300, two 300-600, ten 600-1200")
  _ = session.hear(1500ms, "dial 0-300, two 300-600, ten 600-1200, ten 1200-1400")
  line = "two 600-1200, ten 1200-1400, ten 1400-1700"
  expect shown(session.hear(2s, line, from: 600ms, is_final: true)) == "ten |"
}

test "limit: with no final_until, new words just after `from` can be taken for passed ones" {
  var session = having_committed("well 0-300, I 300-400, think 400-700")
  line = "I 700-800, know 800-1100, you 1100-1400"
  expect shown(session.hear(2500ms, line, from: 700ms, is_final: true)) == "you | [2 think>know]"
}

test "limit: a word that ends too late makes scraps of the words that follow it" {
  var session = Session.new()
  _ = session.hear(900ms, "thank 0-300, you 300-30000", is_final: true)
  expect shown(session.say(2400ms, "my name is Ann", from: 1200ms, is_final: true)) == "|"
}

test "limit: the next word can replace a cut one that took in a pause" {
  var session = having_committed("stop 0-1500")
  expect shown(session.hear(2500ms, "now 1300-1600, please 1600-1900", from: 400ms))
    == "| please [0 stop>now]"
}

test "limit: new words go into a correction if they fall where a dropped word once ended" {
  var session = Session.new()
  for (now, end) in [(1500ms, 1500), (2s, 2000), (2100ms, 600)] {
    _ = session.hear(now, "well 0-300, um 300-{end}")
  }

  line = "well 0-300, call 1000-1300, me 1300-1600, back 1600-1900"
  expect shown(session.hear(2500ms, line, is_final: true)) == "| [1 um>call me back]"
}

test "limit: joining committed words can swallow a tentative one whose text comes again" {
  var session = Session.new()
  _ = session.say(900ms, "dial one two")
  _ = session.say(1400ms, "dial one two one")
  line = "dial 0-300, 12 300-900, one 900-1200, six 1200-1500, one 1500-1800"
  expect shown(session.hear(2500ms, line, is_final: true)) == "one | [1 one>12 one] [2 two>six]"
}

test "limit: words that differ only in a sign or a decimal point are taken for each other" {
  var session = Session.new()
  _ = session.say(300ms, "1.5")
  expect shown(session.say(900ms, "15 ok", from: 300ms, is_final: true)) == "15 ok |"
}

test "limit: if only whole phrases are timed, new words can go into a correction" {
  var session = Session.new()
  for end in [1000, 1500] { _ = session.hear(1ms * end, "call 0-{end}, Ann 0-{end}") }
  line = "call 0-2000, Anne 0-2000, at 0-2000, noon 0-2000"
  expect shown(session.hear(2s, line, is_final: true)) == "| [1 Ann>Anne at noon]"
}

test "limit: a word that stays in its place can lose its record to a later equal one" {
  var session = Session.new()
  _ = session.say(600ms, "five six")
  update = session.hear(3s, "nine 0-300, six 300-600, five 2400-2700, six 2700-3000")
  expect update.tentative.map(each => each.guesses) == [1, 1, 2, 2]
}
