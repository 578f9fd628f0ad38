// The terms and lemmas that show that borrowings.stet does what borrowings_spec.stet says.

part of delays

spec fn is_same_but_for_borrowings(report: Report, was: Report) -> Bool {
  identical(report, Report { ..was, delays: report.delays, outcomes: report.outcomes })
    and report.delays.size == was.delays.size
    and report.outcomes.size == was.outcomes.size
    and (every i, delay in report.delays {
      delay == Delay { ..was.delays[i], borrowings: delay.borrowings }
    })
    and every i, outcome in report.outcomes {
      outcome == Outcome { ..was.outcomes[i], borrowings: outcome.borrowings }
    }
}

spec fn are_links(links: Links, report: Report, setup: Setup) -> Bool {
  links.hit.size == report.borrowings.size
    and (every number, hit in links.hit {
      every booking: Int {
        hit.has(booking) == is_hit(booking, number, report.delays, setup)
      }
    })
    and every other, heirs in links.heirs {
      every booking: Int {
        heirs.has(booking) == is_heir(booking, other, report.delays, report.outcomes, setup)
      }
    }
}

spec fn is_closure(found: [Int], hit: [Int], heirs: [List<Int>]) -> Bool {
  (every each in hit { found.has(each) })
    and (every other in found {
      heirs.get(other) is some(all) and every heir in all { found.has(heir) }
    })
    and every i, each in found { hit.has(each) or is_heir_of_any(each, found[..i], heirs) }
}

spec fn is_heir_of_any(booking: Int, others: [Int], heirs: [List<Int>]) -> Bool {
  any other in others { heirs.get(other) is some(all) and all.has(booking) }
}

spec fn Marks.has_seen(self, found: [Int]) -> Bool {
  every item, search in @seen_in { found.has(item) == (search == @searches) }
}

spec fn is_extended(found: [Int], was: [Int], items: [Int]) -> Bool {
  found.size >= was.size
    and (every i, each in found {
      if i < was.size { each == was[i] } else { items.has(each) }
    })
    and (every i, each in was { found[i] == each })
    and every item in items { found.has(item) }
}

proof fn stays_spread(found: [Int], number: Int, report: Report, was: Report, setup: Setup) {
  require is_same_but_for_borrowings(report, was) and is_spread(found, number, was, setup)
  claim is_spread(found, number, report, setup)

  prove every booking: Int {
    every other: Int {
      follows_late_issue(booking, other, report.delays, setup)
        == follows_late_issue(booking, other, was.delays, setup)
    }
  }

  prove every booking: Int {
    every other: Int {
      waited_for(booking, other, report.outcomes, setup)
        == waited_for(booking, other, was.outcomes, setup)
    }
  }
}
