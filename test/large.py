#!/usr/bin/env python3
# Plans a large company, and moves a wave that has an account of 5,000 lines. LINE_COUNT sets its size.
import os
import pathlib
import subprocess

import systems

count = int(os.environ.get("LINE_COUNT", 300_000))
account = [systems.line(f"+1{i:09}", "acme", allowance=f"team-{i // 50}", minutes=i) for i in range(5000)]
others = [systems.line(f"+2{i:09}", f"home-{i * 2 // 5}", "pager" if i % 1000 == 999 else "surf")
          for i in range(count - len(account))]
teams = {f"team-{i}": {"minutes": i, "kilobytes": i} for i in range(100)}
company = systems.Systems(account + others, teams)
variables = {**os.environ, **company.serve(int(os.environ["PORT"]))}


def report(command, wave_size):
    plans = pathlib.Path(__file__).with_name("plans.csv")
    arguments = [command, "--night", "2027-03-01", "--wave-size", str(wave_size), "--plans", plans]
    return subprocess.run([os.environ["PROGRAM"], *arguments], env=variables, check=True,
                          stdout=subprocess.PIPE, text=True).stdout


# Tiny waves are the most work to pack, and a list that comes in one page is the largest answer.
company.page_size = count
planned = [word.rstrip(":") for word in report("plan", 5).split() if word.startswith("+")]
assert sorted(planned) == company.numbers

company.page_size = 1000
report("run", 6000)
retired = [record for record in company.lines.values() if record["state"] == "retired"]
assert 5999 <= len(retired) <= 6000 and retired[:5000] == account, len(retired)
assert sorted((copy["number"], copy["remaining"]["seconds"]) for copy in company.live("lines")) \
    == [(record["number"], record["remaining"]["minutes"] * 60) for record in retired]
assert len(company.live("allowances")) == len(teams)
