test "a walk finishes what's waited for first, and then comes back" {
  var walk = Walk.new(2)
  expect walk.current() == 0 and walk.step_to(1) is none
  expect walk.current() == 1
  walk.finish_current()
  expect walk.current() == 0 and walk.is_finished == [false, true]
}

test "a walk that meets its own path returns the cycle, and not the way into it" {
  var walk = Walk.new(3)
  expect walk.current() == 0 and walk.step_to(2) is none and walk.step_to(1) is none
  expect walk.step_to(2) == [2, 1]
}
