# What the command asks of the two systems
Bodies are JSON, and each call carries that system's bearer token. Every call is safe to repeat.
Numbers and other names are any text that isn't empty, and are compared byte by byte.

A *move* is one attempt to move one group. The command names it by its night and a random UUID, as in
`2027-03-01_3f2b8c1e-5a47-4d09-9b6e-0c7d2a91e854`.

## The old system
A line is `active`, `frozen` or `retired`, and only an active one is in service. Its `allowance` is
the shared one that it draws on, if any. Its `move` is the last one that froze it, if any, and stays
on the record when the line is thawed or retired.

    {"number": "+15550101", "state": "active", "plan": "talk", "payer": "ann", "allowance": "family"}

| Call | What it does |
|-|-|
| `GET /lines?after=NUMBER` | Gives `{"lines": […]}`: the next lines in any state, in the order of their numbers. NUMBER is empty at first, and an empty list is the end. |
