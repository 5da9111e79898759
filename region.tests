test "tasks start in order, and outputs keep that order however they finish" {
  var region = Region<Text, Int>.new(["a", "b", "c"])
  expect region.start() == (0, "a") and region.start() == (1, "b") and region.start() == (2, "c")
  expect not region.has_waiting_task()

  for index in [2, 0, 1] {
    expect not region.is_finished()
    region.finish(index, index * 10)
  }

  expect region.is_finished() and region.into_outputs() == [0, 10, 20]
}

test "a region isn't finished while a task has yet to start" {
  var region = Region<Text, Int>.new(["a", "b"])
  region.finish(region.start().0, 1)
  expect region.has_waiting_task() and not region.is_finished()
}

test "an empty region is finished from the start" {
  region = Region<Text, Int>.new([])
  expect region.is_finished() and not region.has_waiting_task()
}
