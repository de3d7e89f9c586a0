#!/usr/bin/env python3
# Runs the built program, $PROGRAM, on a large book and on extreme histories, and checks its totals
# against Python's own calendar. It runs in an empty folder.
import os
import random
import subprocess
from bisect import bisect_left
from datetime import date


def iso(day):
    return date.fromordinal(day).isoformat()


# A history is its birth, its changes of cover (the start, then lapses and reinstatements in turn)
# and its claims, all as day numbers. The book is studied once for each number of days of grace.
def check(histories, first, last, graces):
    days, claims = dict.fromkeys(graces, 0), dict.fromkeys(graces, 0)
    inside = outside = 0
    with open("policies.csv", "w") as policies_file, open("claims.csv", "w") as claims_file:
        policies_file.write("policy,birth,start,lapse,reinstatement\n")
        claims_file.write("policy,date\n")
        for number, (birth, changes, claim_days) in enumerate(histories):
            lapses = ";".join(map(iso, changes[1::2]))
            reinstatements = ";".join(map(iso, changes[2::2]))
            policies_file.write(f"P{number},{iso(birth)},{iso(changes[0])},{lapses},{reinstatements}\n")
            claims_file.writelines(f"P{number},{iso(day)}\n" for day in claim_days)
            inside += sum(first <= day <= last for day in claim_days)
            outside += sum(day < first or day > last for day in claim_days)
            in_order = sorted(claim_days)
            for grace in graces:
                uncounted = first  # Days of grace can overlap the next reinstatement.
                for begin, lapse in zip(changes[0::2], changes[1::2] + [last + 1]):
                    covered = range(max(begin, uncounted), min(lapse + grace, last + 1))
                    if covered:
                        days[grace] += len(covered)
                        claims[grace] += bisect_left(in_order, covered.stop) - bisect_left(in_order, covered.start)
                        uncounted = covered.stop

    for grace in graces:
        check_totals(first, last, grace, days[grace], claims[grace], inside, outside)


def check_totals(first, last, grace, days, claims, inside, outside):
    command = [os.environ["PROGRAM"], "policies.csv", "claims.csv", "--age", "nearest"]
    command += ["--from", iso(first), "--to", iso(last)]
    if grace:
        command += ["--grace", str(grace)]
    output = subprocess.run(command, check=True, capture_output=True, text=True, timeout=60).stdout
    total = next(line.split() for line in output.splitlines() if line.startswith("total"))
    assert (int(total[1]), int(total[3])) == (days, claims), (total, days, claims)
    summary = f"Claims: {claims} counted, {inside - claims} not covered, {outside} outside the study"
    assert output.splitlines()[-1] == summary, (output.splitlines()[-1], summary)


def ordinary_histories(count):
    rng = random.Random(1)
    earliest = date(1995, 1, 1).toordinal()
    for _ in range(count):
        start = earliest + rng.randrange(11_000)
        later = sorted(start + rng.randrange(9_000) for _ in range(rng.randrange(4)))
        claim_days = [start + rng.randrange(9_000) for _ in range(rng.randrange(3))]
        yield start - rng.randrange(6_000, 25_000), [start] + later, claim_days


check(ordinary_histories(1_000_000), date(2015, 1, 1).toordinal(), date(2024, 12, 31).toordinal(), [0, 365])

# These span the whole calendar, and the second lapses 100,000 times.
end = date.max.toordinal()
check([(1, [100], [1, 100, end]), (1, list(range(1, 2_000_002, 10)), [5, 15, end])], 1, end, [0, 9, 365])

# This one lapses every fourth day and claims every third, so it can't be gone through for each claim.
check([(1, list(range(1, end, 2)), range(1, end, 3))], 1, end, [0, 1, 365])
