# What the command asks of the two systems
Bodies are JSON, and each call carries that system's bearer token. Every call is safe to repeat.
Numbers and other names are any text that isn't empty, and are compared byte by byte.

## The old system
A line is `active`, `frozen` or `retired`, and only an active one is in service. Its `allowance` is
the shared one that it draws on, if any.

    {"number": "+15550101", "state": "active", "plan": "talk", "payer": "ann", "allowance": "family"}

| Call | What it does |
|-|-|
| `GET /lines?after=NUMBER` | Gives `{"lines": […]}`: the next lines in any state, in the order of their numbers. NUMBER is empty at first, and an empty list is the end. |
