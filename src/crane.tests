import ./fixtures { crane_at }

test "a jib slews either way round, through north if need be" {
  crane = crane_at(0, 0, 350)
  poses = [crane.parked(), Pose { ..crane.parked(), bearing: 10_000 }]
  short = crane.legs_through(poses, :fetching, :clockwise)[0]
  long = crane.legs_through(poses, :fetching, :anticlockwise)[0]
  expect short.seconds == 20 and short.pose_after(15).bearing == 5000
  expect long.seconds == 340 and long.pose_after(15).bearing == 335_000
}

test "a movement takes whole seconds, and standing still takes none" {
  crane = crane_at(0, 0)
  poses = [crane.parked(), crane.parked(), Pose { ..crane.parked(), height: 28_999 }]
  expect crane.legs_through(poses, :fetching, :clockwise).map(leg => leg.seconds) == [2]
}

test "a leg joins its ends without passing the crane's speeds" (
  start: Pose,
  end: Pose,
  direction: Direction,
) {
  for leg in crane_at(0, 0).legs_through([start, end], :carrying, direction) {
    expect leg.pose_after(0) == start and leg.pose_after(leg.seconds) == end
    for second in 0..leg.seconds {
      (before, after) = (leg.pose_after(second), leg.pose_after(second + 1))
      expect (after.radius - before.radius).abs() <= 1000
      expect (after.height - before.height).abs() <= 1000
      expect (after.bearing - before.bearing + 1000).floor_mod(full_turn) <= 2000
    }
  }
}
