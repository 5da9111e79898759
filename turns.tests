// Has two workers use the lock by turns until one is given it, and says how many uses that took.
fn Turns.hand_back_and_forth(edit self) -> Int {
  var count = 0
  while @whose is none {
    expect @admit(1 - @last_user, may_skip_line: false)
    count += 1
  }

  count
}

test "a lock that one thread uses stays open to all" {
  var turns = Turns.new()
  for _ in 0..10 * least_patience { expect turns.admit(7, may_skip_line: false) }
  expect turns.whose is none
}

test "in one thread's turn, others get in only a few times in a row, unless they hold a lock" {
  var turns = Turns.new()
  _ = turns.hand_back_and_forth()
  turns.pass_to(5)
  for _ in 0..2 {
    expect turns.admit(5, may_skip_line: false)
    answers = List.filled_by(6, i => turns.admit(u8(6 + i % 2), may_skip_line: false))
    expect answers == [true, true, true, true, false, false]
    expect turns.admit(7, may_skip_line: true)
  }
}

test "turns are tried less often when they fail, and more often when they work" {
  var turns = Turns.new()
  expect turns.hand_back_and_forth() == 32
  turns.note_idle_turn(are_others_waiting: false)
  expect turns.hand_back_and_forth() == 128
  for _ in 0..5 { turns.note_busy_turn() }
  turns.note_idle_turn(are_others_waiting: false)
  expect turns.hand_back_and_forth() == 128
}

test "turns are tried again in time, even if the lock seldom changes hands" {
  var turns = Turns.new()
  for _ in 0..20 { turns.note_idle_turn(are_others_waiting: false) }
  for use in 0..most_patience + 1_000 { _ = turns.admit(u8(use / 1_000), may_skip_line: false) }
  expect turns.whose is not none
}

test "while others are waiting, it takes three idle turns in a row to stop the turns" {
  var turns = Turns.new()
  _ = turns.hand_back_and_forth()
  for was_busy in [false, false, true, false, false, false] {
    expect turns.whose is not none
    if was_busy { turns.note_busy_turn() } else { turns.note_idle_turn(are_others_waiting: true) }
  }

  expect turns.whose is none
}
