# Subscriber Group Cutover
A command that moves phone subscribers from an old record system to a new one, in nightly waves.
Lines that a shared allowance or a common payer links form a group, and a group moves as one: it's
frozen, translated, copied, checked and switched over, or else it's restored. API.md has the HTTP
calls that both systems have to offer. The command keeps no files of its own.

## Running it
This tries it on stand-ins for both systems, which stop after ten minutes:

    stet build
    python3 test/systems.py 8080 & sleep 1
    export OLD_URL=http://127.0.0.1:8080 OLD_TOKEN=demo NEW_URL=http://127.0.0.1:8081 NEW_TOKEN=demo
    tmp/main run --night 2027-03-01 --wave-size 4 --plans test/plans.csv

It prints:

    moved +15550101 +15550102 +15550103
    restored +15550104: can't create the copies: the peer refused it: 422
    held +15550106 +15550107: no new plan for pager
    obsolete plan pager blocks 1 group, 2 lines
    groups: 1 moved, 1 restored, 0 unfinished, 1 waiting, 1 held

| Command | What it does |
|-|-|
| `plan` | Takes the same options as `run`, lists all the waves and what's held back, and changes nothing. |
| `run` | Recovers, and then moves tonight's wave, one group at a time. |
| `recover` | Finishes or undoes the moves that were cut short. |

`--wave-size` is the most lines to move on the night that `--night` names, over all runs. The plans
are a CSV file with the columns `old_plan` and `new_plan`, and a plan that isn't in it is obsolete.
A URL has to be https, unless it's on this machine.

| Exit code | Meaning |
|-|-|
| 0 | All of the wave has moved, or there's nothing left to recover. Groups may still be held. |
| 1 | A group was restored, the wave was stopped early, or the report couldn't be written. |
| 2 | An option or a setting is wrong, or a system couldn't be read. No move was begun. |
| 3 | A move is unfinished, and **its lines may be out of service.** Run `recover` until it gives 0. |

Ctrl-C and SIGTERM wait for the group in hand. After a kill or a crash, wait a minute for its last
call to arrive, and then run `recover`.

Planning 3 million lines took 15 s and 1.8 GB. A line is out of service while its group moves, which
takes two calls for each of the group's lines, one for each payer and allowance, and three more.

## What's proved
All of this is about what the command does. It takes the two systems to behave as API.md says.
- **Never active in both.** Copies are activated only after every line in the move has been frozen.
  A line is thawed only if its move never asked to activate, or its copies are known to be
  discarded. It's retired only when they're known to be active.
- **Whole groups.** Grouping loses no line and never parts two linked lines. A wave holds only whole
  groups, and none with an obsolete plan. A move counts as moved only if all its lines were retired,
  and as restored only if all those that it tried to freeze were thawed.
- **Exact balances.** Translation keeps every minute and kilobyte of the lines and allowances that
  it's given. That the new system stored just those copies is checked before every activation.
- **Limited waves.** No wave has more lines than the limit, and every group that can move is in one.

## What's only tested
- Reading and writing the two systems' JSON, and the table of plans.
- That unlinked lines aren't grouped, and that a run moves just the groups of tonight's wave.
- Finding a frozen group's shared allowances, and noticing a line that has joined it.
- Counting the places that earlier runs have used tonight, and the order of the groups.
- Finding the moves to recover, signals, exit codes and the report's words.

The tests run the whole command against fakes that check, after every call, that no line is active
twice, parted from its group or given the wrong plan or balance. They add lost and late calls,
outages, kills and overlapping runs. It has never been run against a real phone system.
