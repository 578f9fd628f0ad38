// Follows a delay's setbacks back to the borrowings behind them.

part of delays

// Fills in the borrowings of each delay and outcome. A late issue passes its booking's on to the
// delays that list it, and an operation passes its own to those that waited for it. Those may come
// in any order, even in a ring, so each borrowing is followed forward to all that it held up. In
// this file, an operation's first booking stands for all of them.
pub fn add_borrowings(edit report: Report, setup: Setup) {
  // Without this, a ring of borrowings could each be listed for leading to the next.
  require every number, borrowing in report.borrowings {
    if borrowing.origin is :lent(earlier) { earlier < number }
  }

  claim are_all_traced(report, setup)
  claim is_same_but_for_borrowings(report, old report)

  links = Links.new(report, setup)
  var held_up = List<List<Int>>(), reached = Marks.new(setup.bookings.size)
  for done, hit in links.hit {
    invariant held_up.size == done
    invariant every number, bookings in held_up { is_spread(bookings, number, report, setup) }

    held_up.push(reached.spread(hit, links.heirs))
  }

  behind = borrowings_behind(held_up, setup.bookings.size, report.borrowings)
  spec was = report
  for done in 0..report.delays.size {
    invariant every delay in report.delays[..done] {
      behind.get(first_of(delay.booking, setup)) == delay.borrowings
    }

    report.delays[done].borrowings = behind[setup.first_of(report.delays[done].booking)]
  }

  for done, given in setup.operations {
    invariant every o, each in setup.operations[..done] {
      report.outcomes.get(o) is some(outcome) and behind.get(each.bookings[0]) == outcome.borrowings
    }

    report.outcomes[done].borrowings = behind[given.bookings[0]]
  }

  prove every number, bookings in held_up { is_spread(bookings, number, report, setup) } by {
    stays_spread(bookings, number, report, was, setup)
  }

  prove is_traced_by(held_up, report, setup)
}

// Returns each booking's borrowings, given the bookings that each borrowing held up.
fn borrowings_behind(
  held_up: [List<Int>],
  booking_count: Size,
  borrowings: [Borrowing],
) -> List<List<Int>> {
  claim every booking, listed in result { is_traced(listed, booking, held_up, borrowings) }

  var leads = List.filled(booking_count, List<Int>())
  for number, bookings in held_up {
    for done, booking in bookings {
      invariant every b, numbers in leads {
        every n: Int {
          numbers.has(n)
            == if n == number {
              bookings[..done].has(b)
            } else {
              0 <= n < number and held_up[n].has(b)
            }
        }
      }

      leads[booking].push(number)
    }
  }

  var behind = List<List<Int>>(), seen = Marks.new(borrowings.size)
  for numbers in leads { behind.push(seen.follow(numbers, borrowings)) }

  behind
}

type Links {
  hit: List<List<Int>>,    // For each borrowing, the bookings with a setback that points to it.
  heirs: List<List<Int>>,  // For each booking, those that take on its borrowings.
}

fn Links.new(report: Report, setup: Setup) -> Links {
  claim are_links(result, report, setup)

  var hits = List<Link>(), heirs = List<Link>()
  for done, delay in report.delays {
    invariant every link: Link {
      hits.has(link) == is_hit(link.to, link.from, report.delays[..done], setup)
    }

    invariant every link: Link {
      heirs.has(link) == follows_late_issue(link.to, link.from, report.delays[..done], setup)
    }

    to = setup.first_of(delay.booking)
    hits.append(delay.setbacks.filter_map(setback => Link {
      from: try borrowing_in(setback.cause),
      to,
    }))

    heirs.append(delay.setbacks.filter_map(setback => {
      if setback.cause is :issued_late(late) {
        Link { from: setup.first_of(late), to }
      } else {
        none
      }
    }))
  }

  for done, outcome in report.outcomes {
    invariant every link: Link {
      heirs.has(link) == is_heir(link.to, link.from, report.delays, report.outcomes[..done], setup)
    }

    to = setup.operations[done].bookings[0]
    heirs.append(outcome.waits.filter_map(wait => {
      if wait.holdup is :operation(ahead) {
        Link { from: setup.operations[ahead].bookings[0], to }
      } else {
        none
      }
    }))
  }

  Links {
    hit: by_source(hits, report.borrowings.size),
    heirs: by_source(heirs, setup.bookings.size),
  }
}

type Link { from: Int, to: Int }

fn by_source(links: [Link], count: Size) -> List<List<Int>> {
  claim result.size == count
  claim every from, targets in result {
    every to: Int { targets.has(to) == links.has(Link { from, to }) }
  }

  var groups = List.filled(count, List<Int>())
  for link in links { groups[link.from].push(link.to) }

  groups
}

fn borrowing_in(cause: Cause) -> Int? {
  match cause {
    :lacked(shortage) => if shortage.origin is :lent(borrowing) { borrowing } else { none }
    :opened(borrowing) => borrowing
    :recalled(_) | :issued_late(_) => none
  }
}

// For each item, `seen_in` has the latest search that reached it, which saves clearing a set.
type Marks { searches: Int = 0, seen_in: List<Int> }
  claim every search in @seen_in { search <= @searches }

fn Marks.new(count: Size) -> Marks { Marks { seen_in: List.filled(count, 0) } }

// Returns the bookings that were hit, their heirs, the heirs of those, and so on.
fn Marks.spread(edit self, hit: [Int], heirs: [List<Int>]) -> List<Int> {
  claim is_closure(result, hit, heirs)

  @searches += 1
  var found = List<Int>(), done = 0
  @add_unseen(edit found, hit)
  while found.get(done) is some(booking) {
    // Each is here for a reason that came before it, which is what rules out a ring.
    invariant every i, each in found { hit.has(each) or is_heir_of_any(each, found[..i], heirs) }

    @add_unseen(edit found, heirs[booking])
    done += 1
  }

  found
}

fn Marks.add_unseen(edit self, edit found: List<Int>, items: [Int]) {
  proved require @has_seen(found)
  claim @has_seen(found) and is_extended(found, old found, items)

  for item in items {
    if @seen_in[item] == @searches { continue }
    @seen_in[item] = @searches
    found.push(item)
  }
}

// Returns the leads and every borrowing before them, from first to last.
fn Marks.follow(edit self, leads: [Int], borrowings: [Borrowing]) -> List<Int> {
  claim result.is_sorted()
  claim every lead in leads { result.has(lead) }
  claim every number in result {
    if earlier_borrowing(borrowings, number) is some(earlier) { result.has(earlier) }
  }

  claim every number in result { leads.has(number) or led_to_any(number, result, borrowings) }

  @searches += 1
  var found = List<Int>()
  for done, lead in leads {
    invariant every number, search in @seen_in { found.has(number) == (search == @searches) }

    var next: Int? = lead
    while next is some(borrowing) and @seen_in[borrowing] != @searches {
      invariant every each in leads[..done] { found.has(each) }
      invariant next == lead or found.has(lead)
      invariant every number in found {
        if earlier_borrowing(borrowings, number) is some(earlier) {
          found.has(earlier) or next == earlier
        }
      }

      invariant every number in found { leads.has(number) or led_to_any(number, found, borrowings) }
      invariant if next is some(number) {
        leads.has(number) or led_to_any(number, found, borrowings)
      }

      @seen_in[borrowing] = @searches
      found.push(borrowing)
      next = if borrowings[borrowing].origin is :lent(earlier) { earlier } else { none }
    }
  }

  found.sort()
  found
}
