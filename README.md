# Subscriber Group Cutover
A command that moves phone subscribers between record systems in nightly waves. So far it lists the
groups of lines that a common payer or a shared allowance links. API.md has the calls that it makes.
