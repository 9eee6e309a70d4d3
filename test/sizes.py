#!/usr/bin/env python3
# Has a system announce an answer that's larger than any machine's memory.
import os
import pathlib
import subprocess

import systems

plans = pathlib.Path(__file__).with_name("plans.csv")
wave = ["run", "--night", "2027-03-01", "--wave-size", "3", "--plans", plans]
company = systems.small_company()
variables = {**os.environ, **company.serve(int(os.environ["PORT"]))}

company.announced_size = lambda route, true_size: 1 << 50 if route[1] == "payer" else true_size
result = subprocess.run([os.environ["PROGRAM"], *wave], env=variables, capture_output=True, timeout=60)
assert result.returncode == 1, result
assert all(record["state"] == "active" for record in company.lines.values())
