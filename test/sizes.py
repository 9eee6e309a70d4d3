#!/usr/bin/env python3
# Has each call of a run, in turn, announce an answer that's larger than any machine's memory.
import itertools
import os
import pathlib
import subprocess

import systems

plans = pathlib.Path(__file__).with_name("plans.csv")
wave = ["run", "--night", "2027-03-01", "--wave-size", "3", "--plans", plans]
company = systems.small_company()
variables = {**os.environ, **company.serve(int(os.environ["PORT"]))}

for spoiled in itertools.count():
    vars(company).update(vars(systems.small_company()))
    calls = itertools.count()
    company.announced_size = lambda route, true_size: 1 << 50 if next(calls) == spoiled else true_size
    result = subprocess.run([os.environ["PROGRAM"], *wave], env=variables, capture_output=True, timeout=60)

    # The family has moved, or else everyone is still in service in the old system.
    family = "retired" if result.returncode == 0 else "active"
    assert result.returncode in (0, 1, 2), (spoiled, result)
    assert [record["state"] for record in company.lines.values()] == [family] * 3 + ["active"] * 4, spoiled
    if next(calls) <= spoiled:
        break

assert result.returncode == 0, result
