fn Board.post(edit self, scopes: [Scope], take tasks: List<J>) {
  _ = @open(Posting {
    scope: scopes[scopes.size - 1],
    context: Context { scopes: copy scopes },
    region: Region.new(tasks),
  })
}

fn Board.start_all(edit self, blocker: Scope) -> List<J> {
  var started = List<J>()
  while take @start(blocker) is some(assignment) { started.push(assignment.task) }
  started
}

test "a thread is given the tasks inside its blocker, outermost first, and no others" {
  [hold, outer, inner_hold, inner, sibling, stranger] =
    List.filled_by(6, _ => Scope.new(0)) else panic("there are six")
  var board = Board<Text, Int>.new()
  board.post([stranger], ["stranger"])
  board.post([hold, outer], ["outer 1", "outer 2"])
  board.post([hold, outer, inner_hold, inner], ["inner"])
  board.post([hold, outer, sibling], ["sibling"])

  cases: List<(Scope, List<Text>)> = [
    (hold, ["outer 1", "outer 2", "inner", "sibling"]),
    (outer, ["outer 1", "outer 2", "inner", "sibling"]),
    (inner_hold, ["inner"]),
    (sibling, ["sibling"]),
    (Scope.new(0), []),
  ]

  (blocker, expected) = cases[each(0..5)]
  expect board.has_task_for(blocker) == not expected.is_empty()
  expect board.start_all(blocker) == expected
  expect not board.has_task_for(blocker)
}

test "a region closes only after its last output, and leaves the others open" {
  (mine, other) = (Scope.new(0), Scope.new(0))
  var board = Board<Text, Int>.new()
  board.post([mine], ["a", "b"])
  board.post([other], ["c"])
  a = try board.start(mine)
  b = try board.start(mine)

  owner = Bell.new()
  board.listen(mine, owner)
  expect board.finish(b.ticket, 2) is none
  expect not board.is_finished(mine) and board.close(mine) is none
  expect board.finish(a.ticket, 1) == owner and board.is_finished(mine)
  expect (try board.close(mine)).into_outputs() == [1, 2]
  expect board.start_all(other) == ["c"]
}
