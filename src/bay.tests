import ./fixtures { two_berths }
import ./lines { lines_of }

// Takes each truck's berth, and when it joins the queue.
fn bay_of(trucks: [(Size, Int)], closures: [(Int, Int)] = []) -> Bay {
  var bookings = List<Booking?>()
  for (berth, queued_at) in trucks { bookings.push(Booking { berth, queued_at, loads: [] }) }
  lines = lines_of(two_berths.size, bookings)
  Bay.new(two_berths, closures.map(((from, until)) => Stoppage { from, until }), bookings, lines)
}

// Runs until nothing more can happen without a crane.
fn Bay.run_from(edit self, start: Int) {
  var now = start
  loop {
    _ = @end_drive(now)
    @start_drive(now)
    now = @next_event(now) else return
  }
}

fn Bay.drives_in(self) -> List<Int?> { @visits.map(visit => visit.drive_in_at) }

test "a truck holds its berth until it has driven out" {
  var bay = bay_of([(0, 10), (0, 20)])
  bay.run_from(0)
  expect bay.visits == [Visit { drive_in_at: 10, berthed_at: 70 }, Visit {}]

  bay.mark_emptied(0, 500)
  bay.run_from(500)
  expect bay.visits[0].left_at == 540 and bay.drives_in() == [10, 540]
  expect not bay.is_finished()

  bay.mark_emptied(1, 900)
  bay.run_from(900)
  expect bay.is_finished()
}

test "the earliest queued goes in first, and a tie goes by the plan's order" {
  var bay = bay_of([(0, 20), (1, 10), (0, 10), (1, 10)], [(0, 100)])
  bay.run_from(0)
  expect bay.drives_in() == [none, 100, 200, none]
}

test "trucks go out before any goes in, earliest emptied first, and then in the plan's order" {
  (emptied_at, drives_out) = each((400, [1000, 1050]), (401, [1040, 1000]))
  var bay = bay_of([(1, 0), (0, 0), (0, 0), (1, 0)], [(300, 1000)])
  bay.run_from(0)
  bay.mark_emptied(1, 400)
  bay.mark_emptied(0, emptied_at)
  bay.run_from(emptied_at)
  for truck, time in drives_out { expect bay.visits[truck].drive_out_at == time }
  expect bay.drives_in() == [0, 100, 1090, 1150]
}

test "the gate stays shut through closures that overlap or touch, and an empty one doesn't count" {
  var bay = bay_of([(0, 100)], [(300, 310), (150, 300), (100, 200), (310, 310), (311, 900)])
  bay.run_from(0)
  expect bay.visits == [Visit { drive_in_at: 310, berthed_at: 370 }]
}
