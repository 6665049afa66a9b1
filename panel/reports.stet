// Takes outcomes and open requests into a panel.

part of canary

// One line of a report. The batch holds new outcomes, and `open` replaces the last figure for open
// requests. It has no default, since a figure that was cleared by mistake would void the bound.
pub data Entry { metric: Text, side: Side, batch: Counts, open: Int }

// Takes in entries from one moment: all of them, or none if it fails. A side that's left out keeps
// its totals and its figure.
pub fn Panel.report(edit self, entries: [Entry]) fails ReportError {
  claim succeeds
    == every at in 0..entries.size { specified_entry_fault(old self, entries, at) is none }
  claim if fails error {
    any at, entry in entries {
      entry.metric == error.metric
        and specified_entry_fault(old self, entries, at) == error.reason
        and every earlier in 0..at { specified_entry_fault(old self, entries, earlier) is none }
    }
  }

  claim if fails { identical(self, old self) }
  claim if succeeds {
    every entry in entries { is_entered(entry, old @tallies, @tallies) }
  }

  claim every key: (Text, Side) {
    (any entry in entries { (entry.metric, entry.side) == key })
      or @tallies.get(key) == (old @tallies).get(key)
  }

  claim identical(self, Panel { ..old self, tallies: @tallies })

  // A failure doesn't undo an edit, and a refused report has to change nothing. So this loop checks
  // every entry and sets the new tallies aside, and only the next, which can't fail, stores them.
  var updates = Tallies()
  for at, entry in entries {
    invariant every earlier in 0..at { specified_entry_fault(self, entries, earlier) is none }
    invariant every earlier in 0..at { is_entered(entries[earlier], @tallies, updates) }
    invariant every given, _ in updates {
      @tallies.has(given)
        and any earlier in 0..at { (entries[earlier].metric, entries[earlier].side) == given }
    }

    key = (entry.metric, entry.side)
    tally = @tallies.get(key) else fail entry.refusal(:unknown_metric)
    if updates.has(key) { fail entry.refusal(:repeated_entry) }
    updates[key] = tally.after(entry)
  }

  for key, tally in updates {
    invariant every other: (Text, Side) {
      @tallies.get(other)
        == if updates.has(other) and not _rest.has(other) {
          updates.get(other)
        } else {
          (old @tallies).get(other)
        }
    }

    @tallies[key] = tally
  }
}

// The figure is replaced before the batch is added, since the batch may hold requests that the old
// figure counted.
fn Tally.after(self, entry: Entry) -> Tally fails ReportError {
  if entry.batch.has_negative() { fail entry.refusal(:negative_count) }
  tally = @with_open(entry.open) catch error {
    match error {
      :negative_figure => fail entry.refusal(:negative_figure)
      :too_many_requests => fail entry.refusal(:too_many_requests)
    }
  }

  tally.plus(entry.batch) else fail entry.refusal(:too_many_requests)
}

fn Entry.refusal(self, reason: ReportFault) -> ReportError {
  ReportError { reason, metric: @metric }
}

// `Panel.report`'s claims check its first loop and `Tally.after` against this. It spells their
// checks out again, so that one slip can't change both.
spec fn specified_entry_fault(panel: Panel, entries: [Entry], at: Int) -> ReportFault? {
  require 0 <= at < entries.size

  Entry { metric, side, batch, open } = entries[at]
  seen = panel.totals(metric, side) else return :unknown_metric
  if any earlier in 0..at {
    entries[earlier].metric == metric and entries[earlier].side == side
  } {
    return :repeated_entry
  }

  if batch.successes < 0 or batch.failures < 0 { return :negative_count }
  if open < 0 { return :negative_figure }
  requests = seen.successes + seen.failures + batch.successes + batch.failures + open
  if requests > Int.max_value() { return :too_many_requests }
  none
}

// The entry's batch was added once to its own side, and its figure replaced the last.
spec fn is_entered(entry: Entry, before: Tallies, after: Tallies) -> Bool {
  before.get((entry.metric, entry.side)) is some(was)
    and after.get((entry.metric, entry.side)) is some(now)
    and now.totals.successes == was.totals.successes + entry.batch.successes
    and now.totals.failures == was.totals.failures + entry.batch.failures
    and now.open == entry.open
}
