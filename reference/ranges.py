"""Prints the rows of `references` in stats/sequence.tests and tests/ranges.tests. It needs mpmath.

It solves the mixture's defining equation in 80 digits, and shares no formula with the package.
"""

import math

from mpmath import log, loggamma, mp, mpf, pi

mp.dps = 80

# Each is (successes, failures, log threshold).
CASES = [
    (1, 0, 3.0),
    (0, 1, 3.0),
    (1, 1, 0.7),
    (15, 16, 3.0),
    (990, 10, 3.0),
    (10, 990, 3.0),
    (10**6, 0, 3.0),
    (10**6, 1, 14.0),
    (10**9, 10**7, 3.0),
    (10**12, 10**12, 3.0),
    (10**15, 3, 3.0),
    (2**53 + 1, 2**53 + 3, 3.0),
    (2**62, 2**62 - 1, 0.7),
    (2**63 - 1, 0, 3.0),
    (2**63 - 5001, 5000, 3.0),
    (5000, 2**63 - 5001, 3.0),
    (1, 2**63 - 2, 3.0),
    (1, 1, 745.0),
    (10**5, 10**3, 745.0),
    (10**18, 10**16, 745.0),
]

# Each is (error probability, the candidate's successes and failures, the baseline's).
DIFFERENCE_CASES = [
    (0.05, (10**6 - 1, 1), (0, 0)),
    (0.05, (0, 0), (10**6 - 1, 1)),
    (0.05, (10**6, 1), (0, 0)),
    (0.05, (19620, 381), (49000, 1000)),
    (0.5, (10**18, 20), (0, 5)),
    (1e-9, (10**15, 3), (10**6, 0)),
    (5e-324, (10**9, 10**9), (10**5, 10**3)),
]


def exact_end(successes, failures, log_threshold, edge):
    total = successes + failures
    half = mpf(1) / 2
    mixture = loggamma(failures + half) + loggamma(successes + half) - loggamma(total + 1) - log(pi)
    inside, outside = mpf(failures) / total, mpf(edge)
    for _ in range(200):
        rate = (inside + outside) / 2
        if rate == outside:
            break
        if mixture - failures * log(rate) - successes * log(1 - rate) >= log_threshold:
            outside = rate
        else:
            inside = rate
    return outside


def rounded_outward(low, high):
    """Returns the narrowest range of floats that covers the exact one."""
    below, above = float(low), float(high)
    return (
        math.nextafter(below, -math.inf) if below > low else below,
        math.nextafter(above, math.inf) if above < high else above,
    )


def exact_range(successes, failures, log_threshold):
    if successes + failures == 0:
        return mpf(0), mpf(1)
    return tuple(exact_end(successes, failures, log_threshold, edge) for edge in (0, 1))


def exact_difference(probability, candidate, baseline):
    log_threshold = log(2 / mpf(probability))
    candidate_low, candidate_high = exact_range(*candidate, log_threshold)
    baseline_low, baseline_high = exact_range(*baseline, log_threshold)
    return candidate_low - baseline_high, candidate_high - baseline_low


if __name__ == "__main__":
    print("stats/sequence.tests")
    for case in CASES:
        print(f"  {(*case, *rounded_outward(*exact_range(*case)))},")
    print("tests/ranges.tests")
    for case in DIFFERENCE_CASES:
        print(f"  {(*case, *rounded_outward(*exact_difference(*case)))},")
