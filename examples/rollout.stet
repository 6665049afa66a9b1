// Rolls out three simulated releases beside a baseline that fails 2% of the time.

import canary { Counts, Judge, Range }
import random

const baseline_rate = 0.02
const requests_per_minute = 500  // Each side gets this many.

// A difference near the tolerance may never get a verdict, so a rollout needs its own deadline.
const deadline_minutes = 240

// This stands in for your metrics. It returns the outcomes of the last minute alone.
fn serve_a_minute(edit rng: random.Rng, failure_rate: F64) -> Counts {
  var failures = 0
  for _ in 0..requests_per_minute {
    if rng.chance(failure_rate) { failures += 1 }
  }

  Counts { successes: requests_per_minute - failures, failures }
}

fn in_points(range: Range) -> Text {
  "{(range.low * 100.0).to_fixed(2)} to {(range.high * 100.0).to_fixed(2)} points"
}

fn roll_out(edit rng: random.Rng, candidate_rate: F64) -> Text {
  var judge = Judge(tolerance: 0.01, error_probability: 0.05)
  for minute in 1..=deadline_minutes {
    judge.record(:candidate, serve_a_minute(edit rng, candidate_rate))
    judge.record(:baseline, serve_a_minute(edit rng, baseline_rate))
    action = match judge.verdict() {
      :promote => "promote"
      :roll_back => "roll back"
      :wait => continue
    }

    return "{action} after {minute} minutes ({in_points(judge.evidence().difference)})"
  }

  "no verdict in {deadline_minutes} minutes ({in_points(judge.evidence().difference)})"
}

fn main() {
  var rng = random.new(1)
  Console.print("The baseline fails 2% of the time, and 1 point more is tolerated.")
  for percent in [2, 6, 3] {
    Console.print("A release that fails {percent}%: {roll_out(edit rng, F64(percent) / 100.0)}")
  }
}

test "the good release is promoted, the bad one rolled back and the close one left waiting" {
  var rng = random.new(1)
  expect roll_out(edit rng, 0.02).starts_with("promote")
  expect roll_out(edit rng, 0.06).starts_with("roll back")
  expect roll_out(edit rng, 0.03).starts_with("no verdict")
}
