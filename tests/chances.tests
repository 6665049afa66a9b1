// Tests of the statistical promises. They know nothing of how the ranges are made.

import canary { Counts, Entry, Judge, Metric, Panel, Side, Verdict }
import random

// Returns the exact chance that `has_erred` is ever true of one side's totals, when it's asked
// after each of so many outcomes. It follows every path, and drops each where it first errs.
fn chance_of_ever(rate: F64, outcomes: Int, has_erred: fn(Counts) -> Bool) -> F64 {
  var chance_by_failures: List<F64> = [1.0], total = 0.0
  for seen in 1..=outcomes {
    var next = List.filled(seen + 1, 0.0)
    for failures, chance in chance_by_failures {
      next[failures] += chance * (1.0 - rate)
      next[failures + 1] += chance * rate
    }

    for failures, edit chance in next {
      if chance > 0.0 and has_erred(Counts { successes: seen - failures, failures }) {
        total += chance
        chance = 0.0
      }
    }

    chance_by_failures = next
  }

  total
}

fn with_totals(judge: Judge, side: Side, totals: Counts) -> Judge {
  var next = copy judge
  next.record(side, totals) catch _ { panic("the totals are small") }
  next
}

fn misses(judge: Judge, side: Side, rate: F64) -> Bool {
  evidence = judge.evidence()
  range = if side == :candidate { evidence.candidate } else { evidence.baseline }
  not range.has(rate)
}

test "the chance that a range ever misses is within its half of the error probability" {
  side = each(Side.all)
  rate = each(0.01, 0.2, 0.5, 0.97)
  probability = each(1e-6, 0.01, 0.5)
  judge = Judge(0.0, probability)
  chance = chance_of_ever(rate, 200, totals => misses(with_totals(judge, side, totals), side, rate))
  expect chance <= probability / 2.0
  expect chance >= probability / 20.0  // Needlessly wide ranges would fail here.
}

// Returns the judge as it is while so many of a side's successes and failures have yet to arrive.
fn with_late(judge: Judge, side: Side, totals: Counts, late: Counts) -> Judge {
  arrived = Counts {
    successes: totals.successes - late.successes,
    failures: totals.failures - late.failures,
  }

  var next = with_totals(judge, side, arrived)
  next.set_open_requests(side, late.successes + late.failures) catch _ { panic("it's small") }
  next
}

// The totals here are of all the requests that have started. A path errs if the range misses with
// none, one, half or all of its successes still open, and likewise its failures.
test "late outcomes add nothing to the chance that a range ever misses" {
  side = each(Side.all)
  rate = each(0.05, 0.5, 0.9)
  judge = Judge(0.0, 0.2)
  chance = chance_of_ever(rate, 40, totals => {
    parts_of(totals.successes).any(successes => parts_of(totals.failures).any(failures => {
      misses(with_late(judge, side, totals, Counts { successes, failures }), side, rate)
    }))
  })

  expect chance <= 0.1
  expect chance
    == chance_of_ever(rate, 40, totals => misses(with_totals(judge, side, totals), side, rate))
}

fn parts_of(count: Int) -> List<Int> { [0, min(count, 1), count / 2, count] }

// A side that's known almost exactly leaves no slack in its range to hide the other's errors, and
// at the tolerance itself either verdict is false.
test "a candidate that's right at the tolerance seldom gets any verdict" {
  (known, watched) = each((Side.baseline, Side.candidate), (Side.candidate, Side.baseline))
  excess = each(-0.05, 0.0, 0.1)
  var judge = Judge(if watched == :candidate { excess } else { -excess }, 0.2)
  judge.record(known, Counts { successes: 9 * 10.pow(17), failures: 10.pow(17) })
  chance = chance_of_ever(0.1 + excess, 150, totals => {
    with_totals(judge, watched, totals).verdict() != :wait
  })

  expect 0.0 < chance <= 0.2
}

fn draw(edit rng: random.Rng, rate: F64, size: Int) -> Counts {
  var failures = 0
  for _ in 0..size {
    if rng.chance(rate) { failures += 1 }
  }

  Counts { successes: size - failures, failures }
}

// Runs a trial against a baseline that fails 10% of the time, with a tolerance of 5 points. Its
// operator peeks after each batch, and sends the next to the side whose range is wider.
fn steered_verdict(seed: Int, candidate_rate: F64, batches: Int) -> Verdict {
  var judge = Judge(0.05, 0.1), rng = random.new(seed)
  for batch in 1..=batches {
    (candidate, baseline) = (judge.evidence().candidate, judge.evidence().baseline)
    if candidate.high - candidate.low > baseline.high - baseline.low {
      judge.record(:candidate, draw(edit rng, candidate_rate, batch))
    } else {
      judge.record(:baseline, draw(edit rng, 0.1, batch))
    }

    verdict = judge.verdict()
    if verdict != :wait { return verdict }
  }

  :wait
}

fn count_verdicts(wanted: Verdict, candidate_rate: F64, batches: Int) -> Int {
  var count = 0
  for seed in 0..50 {
    if steered_verdict(seed, candidate_rate, batches) == wanted { count += 1 }
  }

  count
}

test "peeking and steering the traffic don't bring false verdicts" {
  expect count_verdicts(:wait, 0.15, 150) >= 45
}

test "a candidate that's as good as the baseline is promoted" {
  expect count_verdicts(:promote, 0.1, 250) == 50
}

test "a candidate that's clearly worse is rolled back" {
  expect count_verdicts(:roll_back, 0.25, 250) == 50
}

// By Pinsker's inequality, a range needn't reach further from the observed rate than the square
// root of (ln(2 / probability) + 23) / 2n, where 23 is what peeking may cost at the largest counts.
// So this many outcomes bring each range within half of the gap.
test "any clear difference gets its verdict within a known number of outcomes" {
  probability = each(5e-324, 1e-9, 0.05, 0.999)
  gap = each(0.1, 1e-3, 1e-7)
  enough = 2.0 * (2.0.ln() - probability.ln() + 23.0) / (gap * gap)
  hundreds = (enough / 100.0).ceil().to_int() else panic("it fits in an Int")

  percents = [0, 2, 50, 97, 100]
  (candidate, baseline) = (each(percents), each(percents))
  (offset, wanted) = each((gap, Verdict.promote), (-gap, Verdict.roll_back))
  tolerance = F64(candidate - baseline) / 100.0 + offset
  if tolerance.abs() >= 1.0 { return }  // A judge refuses these.

  var judge = Judge(tolerance, probability)
  for (side, percent) in [(Side.candidate, candidate), (Side.baseline, baseline)] {
    failures = hundreds * percent
    judge.record(side, Counts { successes: hundreds * 100 - failures, failures })
  }

  expect judge.verdict() == wanted
}

// Each second, both sides start 100 requests. The candidate fails 4 and the baseline 2, so it
// should be rolled back. A success is known at once, but a failure is a timeout.
const timeout_seconds = 30

fn first_verdict_with_timeouts(seconds_to_hold_successes: Int) -> Verdict {
  var judge = Judge(0.01, 0.05)
  for second in 0..1000 {
    for (side, failures) in [(Side.candidate, 4), (Side.baseline, 2)] {
      judge.record(side, Counts {
        successes: if second >= seconds_to_hold_successes { 100 - failures } else { 0 },
        failures: if second >= timeout_seconds { failures } else { 0 },
      })
    }

    verdict = judge.verdict()
    if verdict != :wait { return verdict }
  }

  :wait
}

// README.md warns of this. A judge that isn't told of the open requests can't tell those first
// seconds from a flawless release.
test "slow failures bring a false verdict, unless the successes are held back as long" {
  expect first_verdict_with_timeouts(0) == :promote
  expect first_verdict_with_timeouts(timeout_seconds) == :roll_back
}

// Each metric's baseline is known almost exactly. A candidate that fails an eighth of the time is
// right at both limits, so any standing but undecided is false.
fn panel_at_its_limits(metric_count: Size, probability: F64) -> Panel {
  metrics = List.filled_by(metric_count, index => Metric {
    name: "{index}",
    tolerance: 0.0625,
    ratio: 2.0,
    ceiling: 0.125,
  })

  known = Counts { successes: 31 * 2.pow(57), failures: 2.pow(57) }
  var panel = Panel(metrics, probability)
  panel.report(metrics.map(metric => Entry {
    metric: metric.name,
    side: :baseline,
    batch: known,
    open: 0,
  }))

  panel
}

fn has_decided_a_limit(panel: Panel) -> Bool {
  panel.findings().any(found => found.comparison != :undecided or found.ceiling != :undecided)
}

// Returns the panel once its first metric's candidate has had these outcomes.
fn with_batch(panel: Panel, batch: Counts) -> Panel {
  var next = copy panel
  next.report([Entry { metric: "0", side: :candidate, batch, open: 0 }]) catch _ {
    panic("the totals are small")
  }

  next
}

// These shares add up to the error probability, however the metrics depend on each other.
test "the chance that one side of a metric ever brings a false standing is within its share" {
  metric_count = each(1, 3, 8)
  probability = each(0.01, 0.5)
  panel = panel_at_its_limits(metric_count, probability)
  chance = chance_of_ever(0.125, 100, batch => has_decided_a_limit(with_batch(panel, batch)))
  share = probability / F64(2 * metric_count)
  expect share / 10.0 <= chance <= share
}

// The operator looks after each outcome, and drops as many of the other metrics as it takes to get
// a standing. They could do so for any of the eight, so each has to stay within its first share.
test "dropping metrics after looking can't take the chance of a false standing past its share" {
  probability = each(0.01, 0.5)
  panel = panel_at_its_limits(8, probability)
  chance = chance_of_ever(0.125, 100, batch => {
    var next = with_batch(panel, batch)
    for other in 1..8 {
      next.drop("{other}") catch _ { panic("it's one of several") }
      if has_decided_a_limit(next) { return true }
    }

    false
  })

  share = probability / 16.0
  expect share / 10.0 <= chance <= share
}

// Every request counts as a failure for just one of the eight metrics.
fn ever_errs_on_the_same_requests(seed: Int) -> Bool {
  var panel = panel_at_its_limits(8, 0.2), rng = random.new(seed)
  for _ in 0..100 {
    failed = "{rng.below(8)}"
    panel.report(panel.metrics.map(metric => {
      batch = if metric.name == failed { Counts { failures: 1 } } else { Counts { successes: 1 } }
      Entry { metric: metric.name, side: :candidate, batch, open: 0 }
    }))

    if has_decided_a_limit(panel) { return true }
  }

  false
}

test "metrics that count the same requests seldom get a false standing" {
  seeds = List.filled_by(100, seed => seed)
  expect seeds.count(seed => ever_errs_on_the_same_requests(seed)) <= 20
}
