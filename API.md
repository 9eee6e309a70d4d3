# What the command asks of the two systems
Bodies are JSON, and each call carries that system's bearer token. Every call is safe to repeat.
An answer may be up to 1 GiB. Numbers and other names are any text that isn't empty, and are compared
byte by byte.

A *move* is one attempt to move one group. The command names it by its night and a random UUID, as in
`2027-03-01_3f2b8c1e-5a47-4d09-9b6e-0c7d2a91e854`.

## The old system
A line is `active`, `frozen` or `retired`, and only an active one is in service. Its `allowance` is
the shared one that it draws on, if any. Its `move` is the last one that froze or thawed it, if any,
and stays on the record when the line is retired.

    {"number": "+15550101", "state": "active", "plan": "talk", "payer": "ann", "allowance": "family",
     "remaining": {"minutes": 12, "kilobytes": 2048}}

| Call | What it does |
|-|-|
| `GET /lines?after=NUMBER` | Gives `{"lines": […]}`: the next lines in any state, in the order of their numbers. NUMBER is empty at first, and an empty list is the end. `remaining` isn't needed here. |
| `GET /payer?id=ID` | Gives `{"lines": [NUMBER, …]}`: all the lines that it pays for. |
| `GET /allowance?id=ID` | Gives `{"lines": [NUMBER, …], "remaining": {…}}` for a shared allowance. |
| `POST /freeze` | Freezes an active line, and gives its record. If this move has frozen it already, it only gives the record. Otherwise, or if this move has thawed it, the answer is 409. |
| `POST /thaw` | Makes the line active if this move has it frozen, or only sets its `move` if it's active already. Any other line is left alone, but the answer is always 200, and from then on this move can't freeze it. |
| `POST /retire` | Retires, for good, a line that this move froze. For any other the answer is 409. |

Each POST has the body `{"number": NUMBER, "move": MOVE}`.

A frozen line's record doesn't change. No line joins a payer or an allowance that has a frozen line,
and an allowance's balance doesn't change while all of its lines are frozen.

## The new system
An *import* holds one move's copies. It's `inactive`, and then either `active` or `discarded`, for
good. Only the lines of an active one are in service.

    {"lines": [{"number": "+15550101", "plan": "Basic", "payer": "ann", "allowance": "family",
                "remaining": {"seconds": 720, "bytes": 2097152}}],
     "allowances": [{"id": "family", "remaining": {"seconds": 6000, "bytes": 0}}]}

| Call | What it does |
|-|-|
| `GET /imports` | Gives `{"inactive": [MOVE, …]}`. |
| `PUT /imports/MOVE` | Creates the import, inactive. If it exists, nothing changes, and if it was discarded the answer is 409. |
| `GET /imports/MOVE` | Gives the copies as they're stored, in any order, even once they're active. |
| `POST /imports/MOVE/activate` | Activates all of its lines at once, unless it was discarded. It gives `{"state": "active"}` or `{"state": "discarded"}`. |
| `POST /imports/MOVE/discard` | Discards it, even if it hasn't been created yet, unless it's active. It gives the state too. |

A run also creates one import with no lines, named `turn_` and a random UUID, which it never
activates. The next run discards it, which tells this one to stop. So the new system has to accept
an empty import. `GET /imports` is called for each group and each list, and like `GET /lines` it
has to show every change that has been answered.

Otherwise the new system may refuse to create or activate an import, with any 4xx.
