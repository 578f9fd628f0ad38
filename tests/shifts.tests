import random
import ./random_rooms { random_room }
import ./rooms { add_tray, book, clamp_room, issues }
import /src/report { Assembly, Report }
import /src/room { Policy, Room, Shift }
import /trays { plan }

// A dirty tray takes 70 minutes to assemble. Ann's eight hours are listed from last to first.
fn room_in_hourly_rows() -> Room {
  var room = clamp_room()
  room.recipes[0].assembly_minutes = 70
  room.shifts =
    List.filled_by(8, i => Shift { worker: "Ann", start: 420 - 60 * i, end: 480 - 60 * i })
  add_tray(edit room, "hip", :dirty)
  book(edit room, "hip", 300)
  room
}

test "an assembly runs on into a worker's next shift, and reports the one in which it starts" {
  report = plan(room_in_hourly_rows())
  expect report.assemblies.first() == Assembly { tray: 0, shift: 7, start: 30, end: 100 }
  expect issues(report) == [(0, 0, 300)]
}

test "deadlines are worked back through shifts that touch" {
  var room = room_in_hourly_rows()
  room.policy = Policy { fill_percent: 100, max_wait_minutes: 1_000, may_borrow: true }
  report = plan(room)
  expect report.loads.map(load => (load.start, load.reason)) == [(140, :deadline), (240, :deadline)]
  expect report.assemblies == [Assembly { tray: 0, shift: 5, start: 170, end: 240 }]
  expect issues(report) == [(0, 0, 300)]
}

test "an assembly spans neither a minute's gap nor two workers" {
  var room = room_in_hourly_rows()
  room.shifts = [
    Shift { worker: "Ann", start: 0, end: 60 },
    Shift { worker: "Ann", start: 61, end: 480 },
  ]
  expect plan(room).assemblies[0] == Assembly { tray: 0, shift: 1, start: 61, end: 131 }
  expect issues(plan(room)) == [(0, 0, 300)]

  room.shifts[1] = Shift { worker: "Bo", start: 60, end: 120 }
  expect plan(room).assemblies.is_empty() and issues(plan(room)).is_empty()
}

test "a worker stays busy into their next shift, and leaves only when the last one ends" {
  var room = clamp_room()
  room.shifts = [
    Shift { worker: "Ann", start: 0, end: 12 },
    Shift { worker: "Bo", start: 0, end: 15 },
    Shift { worker: "Ann", start: 12, end: 20 },
    Shift { worker: "Ann", start: 20, end: 100 },
  ]
  for _ in 0..4 { add_tray(edit room, "hip", :washed) }
  expect plan(room).assemblies.map(job => (job.shift, job.start))
    == [(1, 0), (0, 0), (0, 10), (3, 20)]
}

// Cuts each shift at random minutes, and lists the rows in any order.
fn cut_up(shifts: [Shift], edit rng: random.Rng) -> List<Shift> {
  var rows = List<Shift>()
  for shift in shifts {
    longest = [1, 10, 60][rng.below(3)]
    var start = shift.start
    while start < shift.end {
      end = min(start + 1 + rng.below(longest), shift.end)
      rows.push(Shift { ..shift, start, end })
      start = end
    }
  }

  rng.shuffle(edit rows)
  rows
}

test "cutting shifts into touching rows changes only which shift an assembly reports" {
  set_time_limit(120s)
  for seed in 0..1_000 {
    var rng = random.new(~u32(seed))
    room = random_room(u32(seed))
    rows = cut_up(room.shifts, edit rng)
    whole = plan(room)
    cut = plan(Room { ..room, shifts: rows })
    expect cut.assemblies.map(job => (job.tray, job.start, job.end))
      == whole.assemblies.map(job => (job.tray, job.start, job.end))
    expect Report { ..cut, assemblies: [] } == Report { ..whole, assemblies: [] }
    expect cut.assemblies.all(job => rows[job.shift].start <= job.start < rows[job.shift].end)
  }
}
