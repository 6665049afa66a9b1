import ./exact { ExactRange }

// Each row has successes, failures, a log threshold, and the exact range's two ends, rounded
// outward. They were printed by reference/ranges.py.
const references: List<(Int, Int, F64, F64, F64)> = [
  (1, 0, 3.0, 0.0, 0.9751064658160681),
  (0, 1, 3.0, 0.02489353418393197, 1.0),
  (1, 1, 0.7, 0.06649470934477188, 0.9335052906552281),
  (15, 16, 3.0, 0.25168307338888884, 0.7743288503866848),
  (990, 10, 3.0, 0.0024051195489275573, 0.026171156998980875),
  (10, 990, 3.0, 0.973828843001019, 0.9975948804510725),
  (1000000, 0, 3.0, 0.0, 1.0480065430637438e-05),
  (1000000, 1, 14.0, 2.3456965703364826e-16, 2.5408010226044906e-05),
  (1000000000, 10000000, 3.0, 0.009884755340206794, 0.009917242446251976),
  (1000000000000, 1000000000000, 3.0, 0.4999979150614217, 0.5000020849385783),
  (1000000000000000, 3, 3.0, 1.1858214317685957e-18, 3.046264834727318e-14),
  (9007199254740993, 9007199254740995, 3.0, 0.4999999753225089, 0.5000000246774913),
  (4611686018427387904, 4611686018427387903, 0.7, 0.4999999988892263, 0.5000000011107737),
  (9223372036854775807, 0, 3.0, 0.0, 2.7545783721011807e-18),
  (9223372036854770807, 5000, 3.0, 4.896220541907651e-16, 5.982023864637826e-16),
  (5000, 9223372036854770807, 3.0, 0.9999999999999993, 0.9999999999999996),
  (1, 9223372036854775806, 3.0, 0.9999999999999999, 1.0),
  (1, 1, 745.0, 0.0, 1.0),
  (100000, 1000, 745.0, 0.002140103204988593, 0.02718372891935063),
  (1000000000000000000, 10000000000000000, 745.0, 0.009900986243034676, 0.009900993954986117),
]

test "a range covers the exact one, and is barely wider" {
  (successes, failures, log_threshold, low, high) = each(references)
  range = plausible_rates(successes, failures, log_threshold)
  expect range.low <= low and high <= range.high

  slack = 1e-10 * (high - low) + 2e-14 * high + 1e-19
  expect range.low.is_near(low, slack) and range.high.is_near(high, slack)
}

// Other tests trust the model, so here it has to agree with mpmath to the last bit.
test "the exact model puts each end where the reference does" {
  (successes, failures, log_threshold, low, high) = each(references)
  model = ExactRange(successes, failures, log_threshold)
  expect model.starts_at_or_above(low) and not model.starts_at_or_above(low.nextafter(1.0))
  expect model.ends_at_or_below(high) and not model.ends_at_or_below(high.nextafter(0.0))
}

fn expect_right_range(successes: Int, failures: Int, log_threshold: F64) {
  range = plausible_rates(successes, failures, log_threshold)
  ExactRange(successes, failures, log_threshold).expect_just_inside(range.low, range.high)
}

// With few failures the evidence changes slowly with the rate, so its error can move an end by more
// than `rate_margin`. That error is largest near 16, where Stirling's series takes over. Without
// `evidence_margin`, some of these ranges are too narrow.
test "errors in the evidence never narrow the range of a short run" {
  log_threshold = each(0.7, 3.0, 14.0)
  expect_right_range(each(0..=20), each(0..=20), log_threshold)
}

const edge_counts = [0, 1, 2, 15, 16, 1000, 10.pow(9), 2.pow(53) + 1, 2.pow(62), Int.max_value()]

test "a range is right at every pairing of small and huge counts" {
  expect_right_range(each(edge_counts), each(edge_counts), each(0.7, 3.0, 14.0, 40.0, 745.0))
}

// A margin that's only just enough for the cases that were tried would fail on others. The numbers
// are half of each margin, and are written out so that they don't shrink with it.
test "rounding leaves at least half of each margin unused" {
  (successes, failures) = (each(edge_counts), each(edge_counts))
  log_threshold = each(0.7, 3.0, 14.0, 40.0, 745.0)
  range = plausible_rates(successes, failures, log_threshold)
  wider = ExactRange(successes, failures, log_threshold + 5e-11)
  expect wider.starts_at_or_above(range.low * (1.0 + 5e-15))
  expect range.high == 1.0 or wider.ends_at_or_below(range.high * (1.0 - 5e-15))
}

test "with no outcomes, every rate is plausible" {
  expect plausible_rates(0, 0, 3.0) == Range { low: 0.0, high: 1.0 }
}

type Count = Int where it >= 0

test "a range holds the observed rate" (successes: Count, failures: Count) {
  if successes == 0 and failures == 0 { return }
  observed = F64(failures) / (F64(successes) + F64(failures))
  expect plausible_rates(successes, failures, each(0.7, 3.0, 745.0)).has(observed)
}

test "swapping successes and failures mirrors the range" (successes: Count, failures: Count) {
  range = plausible_rates(successes, failures, 3.0)
  mirrored = plausible_rates(failures, successes, 3.0)
  expect range.low.is_near(1.0 - mirrored.high, 3e-14)
  expect range.high.is_near(1.0 - mirrored.low, 3e-14)
}

test "asking for more evidence never narrows a range" (successes: Count, failures: Count) {
  narrow = plausible_rates(successes, failures, 3.0)
  wide = plausible_rates(successes, failures, 4.0)
  expect wide.has(narrow.low) and wide.has(narrow.high)
}
