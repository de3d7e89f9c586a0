#!/usr/bin/env python3
# Runs the built program, $PROGRAM, on a million policies with --deaths and --expected, and checks
# its total against exact fractions. It runs in an empty folder.
import os
import random
import subprocess
from datetime import date, timedelta
from fractions import Fraction
from itertools import accumulate

rng = random.Random(1)
days = [date(2015, 1, 1) + timedelta(n) for n in range(3653)]
texts = [day.isoformat() for day in days]

# The rates are in hundred-millionths, and so high that their sum over the days passes 64 bits.
rates = {(age, year): rng.randrange(9 * 10**9, 10**10) for age in range(121) for year in ["", *range(1, 6)]}
with open("rates.csv", "w") as file:
    file.write("age,policy_year,rate\n")
    file.writelines(f"{age},{year},{rate // 10**8}.{rate % 10**8:08}\n" for (age, year), rate in rates.items())


def whole_years(since, today):
    return today.year - since.year - ((today.month, today.day) < (since.month, since.day))


# Returns a birth, a start, and the sum of the rates over the study's first n days, for each n.
def cohort():
    birth = date(1920, 1, 1) + timedelta(rng.randrange(25_000))
    start = days[0] - timedelta(rng.randrange(3_000))
    groups = ((whole_years(birth, day), whole_years(start, day) + 1) for day in days)
    daily = (rates.get((age, year), rates[age, ""]) for age, year in groups)
    return birth.isoformat(), start.isoformat(), [0, *accumulate(daily)]


cohorts = [cohort() for _ in range(300)]
exposure = deaths = not_covered = rate_days = 0
with open("policies.csv", "w") as policies_file, open("claims.csv", "w") as claims_file:
    policies_file.write("policy,birth,start,lapse,reinstatement\n")
    claims_file.write("policy,date\n")
    for number in range(1_000_000):
        birth, start, sums = rng.choice(cohorts)
        death = rng.randrange(len(days)) if rng.random() < 0.3 else None
        lapse = rng.choice([None, None, None, death, rng.randrange(len(days))])
        policies_file.write(f"P{number},{birth},{start},{'' if lapse is None else texts[lapse]},\n")
        covered = len(days) if lapse is None else lapse
        if death is not None:
            claims_file.write(f"P{number},{texts[death]}\n")
            if death <= covered:
                covered = death + 1
                deaths += 1
            else:
                not_covered += 1
        exposure += covered
        rate_days += sums[covered]


def four_places(exact):
    units = int(exact * 10_000 + Fraction(1, 2))
    return f"{units // 10_000}.{units % 10_000:04}"


assert rate_days > 2**64
expected = Fraction(rate_days, 10**8) / Fraction("365.25")
command = [os.environ["PROGRAM"], "policies.csv", "claims.csv", "--from", texts[0], "--to", texts[-1]]
command += ["--leap-day", "mar1", "--deaths", "--expected", "rates.csv"]
lines = subprocess.run(command, check=True, capture_output=True, text=True, timeout=60).stdout.splitlines()
total = lines[-3].split()
wanted = [str(exposure), str(deaths), four_places(expected), four_places(deaths / expected)]
assert [total[1], total[3], total[5], total[6]] == wanted, (total, wanted)
assert lines[-1] == f"Claims: {deaths} counted, {not_covered} not covered, 0 outside the study", lines[-1]
