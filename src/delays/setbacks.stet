// Picks out the setbacks that overlap a booking's wait.

part of delays

// The minutes from `start` until just before `end`. A booking's wait for its recipe is a list of
// these: one for a lone booking, and any number for a booking of a listed operation.
pub data Span { start: Int, end: Int }

// One recipe's setbacks in order of time, and those among them that overlap the latest span.
//
// It's only here for speed. `setbacks_during` goes through all the setbacks for each delay, so a
// backlog of 40,000 bookings would take 60 times as long to plan. A recipe's lone bookings are
// filled in turn, so both ends of their spans only move forward, and a window adds each setback
// once.
type Window {
  entries: List<Entry>,
  seen: Int = 0,
  span: Span = Span { start: Int.min_value(), end: Int.min_value() },
  current: List<Entry> = [],
}
  claim 0 <= @seen <= @entries.size
  claim is_in_order(@entries)
  claim every entry in @current {
    @entries[..@seen].has(entry) and entry.setback.at < @span.end
  }
  claim every entry in @entries[..@seen] {
    @current.has(entry)
      or not lasts_past(entry, @span.start)
      or is_superseded(entry, @entries, @span.end)
  }

fn Window.new(take entries: List<Entry>) -> Window {
  require every i in 1..entries.size { entries[i - 1].setback.at <= entries[i].setback.at }
  claim result.entries == entries

  Window { entries }
}

// Returns the setbacks that overlap a lone booking's wait.
fn Window.slide_to(edit self, span: Span) -> List<Setback> {
  require span.start >= @span.start and span.end >= @span.end
  claim @entries == old @entries
  claim are_during(result, @entries, [span])

  @span = span
  while @entries.get(@seen) is some(next) and next.setback.at < span.end {
    add_latest(edit @current, next)
    @seen += 1
  }

  @current.retain(entry => entry.overlaps_any([span]))
  @current.map(entry => entry.setback)
}

// Returns the setbacks that overlap any wait. An operation's may have gaps and may outlast a later
// booking's, so no window can slide to it.
fn setbacks_during(entries: [Entry], spans: [Span]) -> List<Setback> {
  proved require is_in_order(entries)
  claim are_during(result, entries, spans)

  var found = List<Entry>()
  for done, entry in entries {
    invariant every each in found { entries[..done].has(each) and is_during(each, spans) }
    invariant every each in entries[..done] {
      if is_during(each, spans) {
        found.has(each) or any span in spans { is_superseded(each, entries, span.end) }
      }
    }

    if entry.overlaps_any(spans) { add_latest(edit found, entry) }
  }

  found.map(entry => entry.setback)
}

// A late issue leads on to those that its own booking waited through, so a long backlog needn't
// list all of a tray's. It doesn't lead to any while its operation was waiting for something else.
fn add_latest(edit found: List<Entry>, next: Entry) {
  if next.setback.cause is :issued_late(_) {
    found.retain(entry => {
      is_earlier_issue =
        entry.setback.tray == next.setback.tray and entry.setback.cause is :issued_late(_)
      not (is_earlier_issue and entry.overlaps_any(next.waited))
    })
  }

  found.push(next)
}

fn Entry.overlaps_any(self, spans: [Span]) -> Bool {
  spans.any(span => @setback.at < span.end and span.start < (@until else Int.max_value()))
}

// The setbacks are those of the entries that overlap a wait, but for superseded late issues.
spec fn are_during(setbacks: [Setback], entries: [Entry], spans: [Span]) -> Bool {
  is_none_extra = every setback in setbacks {
    any entry in entries { entry.setback == setback and is_during(entry, spans) }
  }

  is_none_extra and every entry in entries {
    if is_during(entry, spans) {
      setbacks.has(entry.setback) or any span in spans { is_superseded(entry, entries, span.end) }
    }
  }
}

spec fn is_during(entry: Entry, spans: [Span]) -> Bool {
  any span in spans {
    entry.setback.at < span.end and lasts_past(entry, span.start)
  }
}

spec fn lasts_past(entry: Entry, minute: Int) -> Bool {
  minute < (entry.until else Int.max_value())
}

// It's a late issue, and its tray went out late again before `end`, for a booking that it held up.
spec fn is_superseded(entry: Entry, entries: [Entry], end: Int) -> Bool {
  entry.setback.cause is :issued_late(_) and any other in entries {
    other != entry
      and other.setback.tray == entry.setback.tray
      and other.setback.cause is :issued_late(_)
      and entry.setback.at <= other.setback.at < end
      and is_during(entry, other.waited)
  }
}

spec fn is_in_order(entries: [Entry]) -> Bool {
  every j in 0..entries.size {
    every i in 0..j { entries[i].setback.at <= entries[j].setback.at }
  }
}
