fn Line.fill(edit self, count: Size) -> List<Waiter> {
  List.filled_by(count, _ => @join(Bell.new(), :writer, usual_helpers: 3, has_core_each: false))
}

test "it serves waiters as a queue does, and never gives two the same bell" (joins: List<Bool>) {
  var line = Line.new(), plain = Deque<Bell>(), given = List<Bell>()
  for is_join in joins {
    if is_join or plain.is_empty() {
      bell = line.fill(1)[0].bell
      expect not given.has(bell)
      given.push(bell)
      plain.push_back(bell)
    } else {
      plain.pop_front()
      expect line.advance() == plain.first()
    }

    expect given.all(bell => line.is_first(bell) == (plain.first() == bell))
  }
}

test "each helper that finds work calls one more, until the hold ends" {
  var line = Line.new()
  waiters = line.fill(3)
  expect waiters.map(waiter => line.duty_of(waiter)) == [:help, :sleep, :sleep]
  expect line.recruit(waiters[0].bell) == waiters[1].bell and line.recruit(waiters[0].bell) is none
  expect waiters.map(waiter => line.duty_of(waiter)) == [:help, :help, :sleep]

  expect line.end_hold() == waiters[0].bell
  expect waiters.map(waiter => line.duty_of(waiter)) == [:help, :sleep, :sleep]
}

test "newcomers go after a hold's helpers, and after all who sat through a long one" {
  (has_helper, is_long, owed) = each((false, false, 0), (true, false, 1), (false, true, 3))
  var line = Line.new()
  waiters = line.fill(3)
  _ = line.duty_of(waiters[0])
  if has_helper { _ = line.recruit(waiters[0].bell) }
  if is_long { line.note_long_hold() }
  _ = line.end_hold()

  for served in 0..3 {
    expect line.is_open_to_newcomers() == (served >= owed)
    expect line.advance() == waiters.get(served + 1)?.bell
  }

  expect line.is_open_to_newcomers()
}

test "helpers beyond the cores' worth are only called while that looks useful" {
  cases: List<(List<Int>, Int)> = [
    ([], 3),
    ([700, 700], 3),     // Short tasks keep the cores busy.
    ([40, 41, 40], 7),   // Slow ones that compute gain nothing from more threads.
    ([24, 48, 96], 31),  // Ones that wait go faster each time.
    ([0, 0], 15),
  ]

  (paces, helpers) = cases[each(0..5)]
  var line = Line.new()
  waiters = line.fill(40)
  for at in 0..=paces.size {
    for waiter in waiters {
      if line.duty_of(waiter) is :help { _ = line.recruit(waiter.bell) }
    }

    if at < paces.size { line.note_pace(paces[at]) }
  }

  expect waiters.find_where(waiter => line.duty_of(waiter) is :time_tasks) == helpers
}

test "holders pass each waiter four times, and are woken once it's served" {
  var line = Line.new()
  for _ in 0..10 { expect line.admit_holder() }
  for _ in line.fill(each(1, 3)) {
    for _ in 0..4 { expect line.admit_holder() and line.reopening_bell() is none }
    expect not line.admit_holder() and not line.is_open_to_newcomers()
    bell = try line.reopening_bell()
    expect line.advance() == bell
  }

  expect line.admit_holder() and line.is_open_to_newcomers()
}

test "whoever leaves, the rest keep their order, and no bell is given twice" (steps: List<u8>) {
  var line = Line.new(), plain = List<Bell>(), given = List<Bell>()
  for step in steps {
    if step % 2 == 0 or plain.is_empty() {
      bell = line.fill(1)[0].bell
      expect not given.has(bell)
      given.push(bell)
      plain.push(bell)
    } else {
      place = Int(step / 2) % plain.size
      bell = plain.remove(place)
      expect line.place_of(bell) == place
      line.remove(place)
      expect line.place_of(bell) is none
    }

    expect line.waiters.map(waiter => waiter.bell) == plain
  }
}

test "when a helper leaves, or the one that's next to help, the duties move up" {
  place = each(0..6)
  var line = Line.new(), waiters = line.fill(6)
  for waiter in waiters[..2] { _ = (line.duty_of(waiter), line.recruit(waiter.bell)) }
  line.remove(place)
  _ = waiters.remove(place)

  called = if place < 2 { 2 } else { 3 }
  expect waiters.map(waiter => line.duty_of(waiter))
    == List.filled(called, Duty.help) + List.filled(5 - called, Duty.sleep)
}

test "newcomers are only kept out for those who sat through a long hold and are still there" {
  place = each(0..5)
  var line = Line.new()
  _ = line.duty_of(line.fill(3)[0])
  line.note_long_hold()
  _ = line.end_hold()
  _ = line.fill(2)

  line.remove(place)
  expect line.owed == if place < 3 { 2 } else { 3 }
}

test "only the first waiter's leaving gives holders new passes" {
  place = each(0..3)
  var line = Line.new()
  _ = line.fill(3)
  while line.admit_holder() {}
  line.remove(place)
  expect line.is_open_to_newcomers() == (place == 0) and line.admit_holder() == (place == 0)
}

test "a line that has emptied during a hold owes nothing for it" {
  var line = Line.new()
  _ = line.duty_of(line.fill(1)[0])
  line.note_long_hold()
  line.remove(0)
  expect line.end_hold() is none and line.is_open_to_newcomers()
}

test "waiters with a limit are passed over for helpers, once the first has seen the hold" {
  var line = Line.new()
  waiters = [true, true, false, true, false, false, false, false].map(has_limit => {
    line.join(Bell.new(), :writer, usual_helpers: 3, has_core_each: false, has_limit)
  })

  expect line.duty_of(waiters[2]) is :sleep and line.duty_of(waiters[0]) is :wait_without_helping
  for place in [2, 4, 5] {
    expect line.next_to_help() == waiters[place].bell and line.duty_of(waiters[place]) is :help
    expect line.recruit(waiters[place].bell) == waiters[place + 1].bell
  }

  expect line.duty_of(waiters[6]) is :time_tasks and line.duty_of(waiters[7]) is :sleep
  expect line.end_hold() == waiters[0].bell and line.owed == 6
}
