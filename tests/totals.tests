// Judges running totals as README.md shows, and compares that with the same outcomes in batches.

import canary { Counts, Entry, Judge, Metric, Panel, Side }
import random

const errors = Metric { name: "errors", tolerance: 0.01, ceiling: 0.05 }

fn first_reading() -> List<Entry> {
  Side.all.map(side => Entry { metric: errors.name, side, batch: Counts {}, open: 0 })
}

// Moves a monitor's reading on by one period, and returns that period's own batches.
fn advance(edit rng: random.Rng, edit reading: List<Entry>) -> List<Entry> {
  var batches = List<Entry>()
  for edit total in reading {
    batch = Counts { successes: rng.below(10_000), failures: rng.below(400) }
    total.batch.successes += batch.successes
    total.batch.failures += batch.failures
    total.open = rng.below(100)
    batches.push(Entry { ..total, batch })
  }

  batches
}

fn give(edit judge: Judge, entries: [Entry]) {
  for entry in entries {
    judge.record(entry.side, entry.batch)
    judge.set_open_requests(entry.side, entry.open)
  }
}

test "a fresh judge of each reading agrees with one that's given batches" (seed: Int) {
  var rng = random.new(seed), reading = first_reading(), batched = Judge(0.01, 0.05)
  for _ in 0..20 {
    give(edit batched, advance(edit rng, edit reading))
    var fresh = Judge(0.01, 0.05)
    give(edit fresh, reading)
    expect fresh.evidence() == batched.evidence() and fresh.verdict() == batched.verdict()
  }
}

test "a panel that's resumed for each reading agrees with one that's given batches" (seed: Int) {
  var rng = random.new(seed), reading = first_reading()
  var batched = Panel([Metric { name: "slow", tolerance: 0.02 }, errors], 0.05)
  batched.drop("slow")
  for _ in 0..20 {
    batched.report(advance(edit rng, edit reading))
    var resumed = Panel.resume([errors], 0.05, 2)
    resumed.report(reading)
    expect resumed.findings() == batched.findings() and resumed.verdict() == batched.verdict()
  }
}
