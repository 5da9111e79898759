import cores

test "random programs keep the rules" (seed: u32) {
  cores.at_most(each(4, 2))
  var rng = random.new(seed)
  expect check(List.filled_by(4, _ => random_steps(edit rng, 4, has_readers: false))) succeeds
}

test "random programs with readers keep the rules" (seed: u32) {
  cores.at_most(each(8, 2))
  var rng = random.new(seed)
  expect check(List.filled_by(6, _ => random_steps(edit rng, 4, has_readers: true))) succeeds
}

test "random programs with wait limits keep the rules" (seed: u32) {
  cores.at_most(each(8, 2))
  var rng = random.new(seed)
  programs = List.filled_by(8, _ => random_steps(edit rng, 4, has_readers: true))
  expect check(programs.map(steps => with_limits(edit rng, steps, [0s, 1ms, 2ms, 5ms]))) succeeds
}

test "waiters that give up as others are served keep the rules in every order that's tried" {
  report: Step = :share(0, [:region(List.filled(5, [:pause, :within(1ms, :brief(1))]))])
  programs: List<List<Step>> = [
    [report, :hold(1, [:pause])],
    [:within(1ms, :brief(0)), :within(2ms, :hold(0, [:pause]))],
    [:within(2ms, report), :within(0s, :brief(0))],
    [:share(0, [:hold(1, [:pause])])],
    [:brief(0), :within(1ms, report)],
  ]

  expect simulate(only: [], () => check(programs)) succeeds
}

test "readers with nested locks and regions keep the rules in every order that's tried" {
  inner: Step = :share(2, [:region([[:pause], [:brief(3), :share(2, [])]])])
  programs: List<List<Step>> = [
    [:share(1, [:region([[inner], [:brief(2)]])])],
    [:share(1, [:region([[:pause], [inner]])]), :brief(1)],
    [:hold(0, [:brief(1), :share(1, [])]), inner],
    [:brief(2), :share(1, [:pause]), :share(0, [])],
  ]

  expect simulate(only: [], () => check(programs)) succeeds
}

test "nested locks and regions keep the rules in every order that's tried" {
  inner: Step = :hold(2, [:region([[:pause], [:brief(3), :brief(1)]])])
  programs: List<List<Step>> = [
    [:hold(1, [:region([[inner], [:brief(2)]])])],
    [:hold(0, [:brief(1)]), inner],
    [:brief(2), :brief(0)],
  ]

  expect simulate(only: [], () => check(programs)) succeeds
}

test "the rules hold with more waiters than may help at once" {
  job: Step = :hold(0, [:region(List.filled(9, [:pause, :region([[:pause], [:brief(1)]])]))])
  programs: List<List<Step>> = List.filled(2, [job]) + List.filled(6, [:brief(0)])
  expect simulate(only: [], () => check(programs)) succeeds
}
