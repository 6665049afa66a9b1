"""Prints the rows of `references` in stats/sequence.tests. It needs mpmath.

It solves the mixture's defining equation in 80 digits, and shares no formula with the package.
"""

import math

from mpmath import log, loggamma, mp, mpf, pi

mp.dps = 80

# Each is (successes, failures, log threshold).
CASES = [
    (1, 0, 3.0),
    (0, 1, 3.0),
    (1, 1, 0.7),
    (15, 16, 3.0),
    (990, 10, 3.0),
    (10, 990, 3.0),
    (10**6, 0, 3.0),
    (10**6, 1, 14.0),
    (10**9, 10**7, 3.0),
    (10**12, 10**12, 3.0),
    (10**15, 3, 3.0),
    (2**53 + 1, 2**53 + 3, 3.0),
    (2**62, 2**62 - 1, 0.7),
    (2**63 - 1, 0, 3.0),
    (2**63 - 5001, 5000, 3.0),
    (5000, 2**63 - 5001, 3.0),
    (1, 2**63 - 2, 3.0),
    (1, 1, 745.0),
    (10**5, 10**3, 745.0),
    (10**18, 10**16, 745.0),
]


def exact_end(successes, failures, log_threshold, edge):
    total = successes + failures
    half = mpf(1) / 2
    mixture = loggamma(failures + half) + loggamma(successes + half) - loggamma(total + 1) - log(pi)
    inside, outside = mpf(failures) / total, mpf(edge)
    for _ in range(200):
        rate = (inside + outside) / 2
        if rate == outside:
            break
        if mixture - failures * log(rate) - successes * log(1 - rate) >= log_threshold:
            outside = rate
        else:
            inside = rate
    return outside


def rounded_end(case, edge):
    """Returns the nearest float that's at the exact end or outside it."""
    exact = exact_end(*case, edge)
    end = float(exact)
    return math.nextafter(end, edge) if (end < exact if edge else end > exact) else end


if __name__ == "__main__":
    for case in CASES:
        print(f"  {(*case, rounded_end(case, 0), rounded_end(case, 1))},")
