#!/usr/bin/env python3
# Runs the built command over real sockets: README.md's example, and then a kill before a switch.
import os
import pathlib
import subprocess

import systems

port = int(os.environ["PORT"])
plans = pathlib.Path(__file__).with_name("plans.csv")
wave = ["run", "--night", "2027-03-01", "--wave-size", "4", "--plans", plans]


def start(arguments, variables):
    return subprocess.Popen([os.environ["PROGRAM"], *arguments], env={**os.environ, **variables},
                            stdout=subprocess.PIPE, text=True)


def finish(process):
    output, _ = process.communicate(timeout=60)
    return process.returncode, output.splitlines()


company = systems.small_company()
result = finish(start(wave, company.serve(port)))
assert result == (1, [
    "moved +15550101 +15550102 +15550103",
    "restored +15550104: can't create the copies: the peer refused it: 422",
    "held +15550106 +15550107: no new plan for pager",
    "obsolete plan pager blocks 1 group, 2 lines",
    "groups: 1 moved, 1 restored, 0 unfinished, 1 waiting, 1 held",
]), result
assert [record["state"] for record in company.lines.values()] == ["retired"] * 3 + ["active"] * 4
assert company.live("allowances") == [
    {"id": "family", "remaining": {"seconds": 30_000, "bytes": 1_024_001_024}}]

# The command is killed while its activation is on the way, so it never hears the answer.
company = systems.small_company()
variables = company.serve(port + 2)
company.before_call = lambda route: process.kill() if route[-1] == "activate" else None
process = start(wave, variables)
assert finish(process) == (-9, [])
result = finish(start(["recover"], variables))
assert result == (0, ["moved +15550101 +15550102 +15550103"]), result
assert [record["state"] for record in company.lines.values()] == ["retired"] * 3 + ["active"] * 4
