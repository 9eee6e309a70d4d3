# Subscriber Group Cutover
A command that moves phone subscribers from an old record system to a new one, in nightly waves.
Lines that a shared allowance or a common payer links form a group, and a group moves as one: it's
frozen, translated, copied, checked and switched over, or else it's restored. API.md has the HTTP
calls that both systems have to offer. The command keeps no files of its own.

## Running it
This tries it on stand-ins for both systems, which stop after ten minutes:

    stet build
    python3 test/systems.py 8080 & sleep 1
    export OLD_URL=http://127.0.0.1:8080 OLD_TOKEN=demo NEW_URL=http://127.0.0.1:8081 NEW_TOKEN=demo
    tmp/main run --night 2027-03-01 --wave-size 4 --plans test/plans.csv

It prints:

    moved +15550101 +15550102 +15550103
    restored +15550104: can't create the copies: the peer refused it: 422
    held +15550106 +15550107: no new plan for pager
    obsolete plan pager blocks 1 group, 2 lines
    groups: 1 moved, 1 restored, 0 unfinished, 1 waiting, 1 held

| Command | What it does |
|-|-|
| `plan` | Takes the same options as `run`, lists all the waves and what's held back, and changes nothing. |
| `run` | Takes over from any other run, recovers, and then moves tonight's wave, one group at a time. |
| `recover` | Finishes or undoes the moves that were cut short. |

`--wave-size` is the most lines to move on the night that `--night` names, over all runs. The plans
are a CSV file with the columns `old_plan` and `new_plan`, and a plan that isn't in it is obsolete.
A URL has to be https, unless it's on this machine.

| Exit code | Meaning |
|-|-|
| 0 | All of the wave has moved, or there's nothing left to recover. Groups may still be held. |
| 1 | A group was restored or left to a later run, the wave was stopped early, or the report couldn't be written. |
| 2 | An option or a setting is wrong, a system couldn't be read, or another run kept this one from its wave. No move was begun. |
| 3 | A move is unfinished, and **its lines may be out of service.** Run `recover` until it gives 0. |

Ctrl-C and SIGTERM wait for the group in hand, whether it's being moved or recovered. After a kill, a
crash or a 3, wait a minute for the last call to arrive, and then run `recover`.

Planning 3 million lines took 15 s and 1.8 GB. A line is out of service while its group moves, which
takes two calls for each of the group's lines, one for each payer and allowance, and four more.

## What's proved
All of this is about the calls that one run makes, given the answers that it gets. It takes the two
systems to behave as API.md says.
- **Never active in both.** Copies are activated only after every line in the move has been frozen.
  A line is thawed only if its copies are known to be discarded, or else if its move never asked to
  activate them and the call to discard them failed. It's retired only when they're known to be
  active.
- **Whole groups.** Grouping loses no line and never parts two linked lines. A wave holds only whole
  groups, and none with an obsolete plan. Copies are activated only if, with the group frozen, the
  old system has said of each of its payers and allowances that nobody else is on it.
- **Exact balances and plans.** Copies are activated only if the new system has shown that it holds
  just the frozen lines and each allowance that they draw on, once. Every minute and kilobyte is
  there, and each plan is the one in this run's table. Translating is proved to be exact, while what
  the new system stored is checked on every move.
- **Limited waves.** A run tries the groups of one wave, each at most once. Together with the lines
  that its list shows to have left that night, they're within the limit. It reads that list only after
  ending every other run's turn, and acts on it only if its own is still open afterward. It activates
  a group only if its turn is still open once the group is frozen. Every group that can move is in
  some wave, and every other that hasn't moved is held. That these steps keep the total of *several*
  runs within the limit is argued in src/turns.stet, and only tested.
- **Recovery.** `recover` gives 0 only if it has settled every move that it saw with a frozen line or
  undecided copies. Either all the lines in the move's copies were retired, or all those that the list
  showed it to have frozen were thawed.
- **True outcomes.** Each outcome that's put into words is one that a move or its recovery returned,
  with the same lines. A move counts as moved only if all its lines were retired. It counts as
  restored only if its copies were discarded and its lines were thawed: all that it tried to freeze,
  or in recovery all that are named. A run also says so only if no later run had taken over by then.
  `recover` has no such check.

A command that restored every group would keep these too, so it's the tests that show that groups do
move.

## What's only tested
- Reading and writing the two systems' JSON, paging through the lines, and the table of plans.
- Writing the names of moves and turns, and reading them back. The proofs of the limit and of recovery
  rely on those to tell which move has a line, and on which night.
- That unlinked lines aren't grouped, the order of the groups, and that a run tries all of its wave.
- That a run recovers before its wave, and that recovery names a restored group in full.
- That one of two runs which start together goes on.
- Signals, the other exit codes, that every outcome is printed, and the report's words and totals.

The tests run the whole command against fakes that check, after every call, that no line is active
twice, parted from its group or given the wrong plan or balance, and that no night is over its limit.
They add lost and late calls, outages, kills, and overlapping runs with different tables of plans, on
fixed and generated companies. There each `moved` and `restored` line has to name a whole group, and
be true of it. It has never been run against a real phone system.
