// The part of the audit that follows each instrument, by replaying a report's transfers.

import /src/report { Report }
import /src/room { Damage, Room }
import /src/stock { Origin, Place, SlotId, Transfer }
import /tests/lookups { recipe_of }

// A slot was empty from one minute until another, or for good.
pub data Gap { slot: SlotId, origin: Origin, from: Int, until: Int? = none }

// Tests whether the slot is still empty at the end of a minute.
pub fn Gap.is_open(self, at: Int) -> Bool { @from <= at < (@until else Int.max_value()) }

type Replay {
  places: List<Place> = [],
  gaps: List<Gap> = [],
  borrowings: Int = 0,         // How many have been seen so far.
  damage: List<List<Damage>>,  // For each booking, what was seen to become of its instruments.
}

// Checks that every transfer is possible and has a reason, and returns the gaps that they leave.
pub fn replay_transfers(room: Room, report: Report) -> List<Gap> {
  var replay = Replay { damage: List.filled(room.bookings.size, List<Damage>()) }
  replay.start(room)
  for position, transfer in report.transfers {
    match (replay.places[transfer.instrument], transfer.to) {
      (:in_tray(from), :lost | :in_repair) => replay.take_damaged(room, report, position, from)
      (:in_repair, :spare) => {}
      (:spare, :in_tray(into)) => _ = replay.fill(room, report, transfer, into)
      (:in_tray(from), :in_tray(into)) => replay.borrow(room, report, transfer, from, into)
      else => panic("instrument {transfer.instrument} can't go there at {transfer.at}")
    }

    replay.places[transfer.instrument] = transfer.to
  }

  expect report.transfers.map(transfer => transfer.at).is_sorted()
  expect replay.places == report.places and replay.borrowings == report.borrowings.size
  for position, booking in room.bookings {
    is_filled = report.issues.any(issue => issue.booking == position)
    expect in_order(replay.damage[position])
      == if is_filled { in_order(booking.damage) } else { [] }
  }

  replay.gaps
}

// Each of a tray's instruments starts in the first slot that's left for its tool.
fn Replay.start(edit self, room: Room) {
  @places = List.filled(room.instruments.size, Place.spare)
  for tray, given in room.trays {
    for slot, tool in recipe_of(room, tray).tools {
      id = SlotId { tray, slot }
      unplaced = List.filled_by(@places.size, i => i).filter(i => @places[i] == :spare)
      found = unplaced.first_where(
        i => room.instruments[i].tray == given.name and room.instruments[i].tool == tool
      )
      if found is some(instrument) {
        @places[instrument] = :in_tray(id)
      } else {
        @gaps.push(Gap { slot: id, origin: :start, from: 0 })
      }
    }
  }
}

// An instrument is taken out only in the minute when its tray comes back from a booking.
fn Replay.take_damaged(edit self, room: Room, report: Report, position: Int, from: SlotId) {
  Transfer { at, instrument, to } = report.transfers[position]
  issue = report.issues.first_where(
    issue => issue.tray == from.tray and issue.at + room.bookings[issue.booking].minutes == at
  ) else panic("tray {from.tray} didn't come back at {at}")

  next = report.transfers[position + 1..].first_where(each => each.instrument == instrument)
  expect (next is none) == (to == :lost)
  @damage[issue.booking].push(Damage {
    tool: room.instruments[instrument].tool,
    repair_minutes: next.map(back => back.at - at),
  })

  @gaps.push(Gap { slot: from, origin: :damaged(issue.booking), from: at })
}

// An instrument goes only into an empty slot for its tool, as that tray's assembly starts. Returns
// why the slot was empty.
fn Replay.fill(edit self, room: Room, report: Report, transfer: Transfer, into: SlotId) -> Origin {
  expect recipe_of(room, into.tray).tools[into.slot] == room.instruments[transfer.instrument].tool
  expect report.assemblies.any(job => job.tray == into.tray and job.start == transfer.at)
  gap = @gaps.find_where(gap => gap.slot == into and gap.until is none)
    else panic("{into} isn't empty at {transfer.at}")
  @gaps[gap].until = transfer.at
  @gaps[gap].origin
}

// Each move from one tray to another is the report's next borrowing.
fn Replay.borrow(
  edit self,
  room: Room,
  report: Report,
  transfer: Transfer,
  from: SlotId,
  into: SlotId,
) {
  origin = @fill(room, report, transfer, into)
  borrowing = report.borrowings[@borrowings]
  expect borrowing.at == transfer.at and borrowing.instrument == transfer.instrument
  expect borrowing.lender == from.tray and borrowing.borrower == into.tray
  expect borrowing.origin == origin
  expect room.bookings[borrowing.booking].recipe == room.trays[into.tray].recipe

  @gaps.push(Gap { slot: from, origin: :lent(@borrowings), from: transfer.at })
  @borrowings += 1
}

fn in_order(damage: [Damage]) -> List<Damage> {
  damage.sorted_by(each => (each.tool[..], each.repair_minutes else -1))
}
