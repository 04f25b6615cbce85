# Warranty Desk

A web app where espresso machine dealers claim back parts and labor from the maker. A dealer enters a visit and ticks the parts that they replaced. The desk works out what had to come off to reach them, and allows each step once. An assessor approves or refuses each part and settles the claim, and the dealer gets an itemized statement and a total for each month.

[SPEC.md](SPEC.md) is the brief, and [NOTES.md](NOTES.md) has the rules and the open questions.

## Starting it

    ADMIN_EMAIL=you@example.com ADMIN_PASSWORD=choose-a-long-one stet run

Open http://127.0.0.1:8080 and sign in. The first screen lists what to set up: a machine (there's a made-up one to try), a dealer, and someone who works there. People join only by invitation, and `stet run` prints each mail instead of sending it. Admins give out roles, and can demote or disable each other.

    stet test --scripts    # the tests, which need Node 22.15 or later, Chromium and Python 3.9
    stet prove             # the proofs
    stet accept            # records the saved types, after they change

## What's proved
About the sums, for every parts list and every set of rulings:
- A step counts exactly once if a part that isn't refused needs it, directly or through other parts, and otherwise not at all.
- A statement's total is the prices of those parts plus that time at the claim's rate, to the nearest cent.
- Approving another part never lowers the time, and one visit never gets more time than the same repairs would on two.

About every change that the server can make:
- Only an assessor changes machines, dealers, or who works for a dealer.
- A dealer changes only their own claims, and only while those have no ruling.
- An assessor can't change a claim's visit or prices, or rule on one whose history says that they entered it.
- A settled or withdrawn claim never changes. No claim is deleted, moves to another dealer or loses any history.
- A claim's prices, times and rate are copied from the maker's lists when it's sent or corrected.

About who sees what: queries and mutations can read a saved claim only through one function, which gives it to an assessor or its own dealer and to nobody else.

## What's checked on every save
A parts list has no loop, a visit has one claim, a refusal has a reason, and a settled claim has a ruling on every part.

## What's only tested
- That a dealer can't learn of another's claims indirectly, as from a count or a refusal.
- That the ticks, rulings and history that are saved are those that were sent, and that each screen gives the right claim to the proved sums.
- A statement's separate lines, the list of claims, the monthly totals, the spreadsheet and the warranty warning.
- Accounts, stale screens, races, lost replies, crashes, and everything on the page.

test/full_size.py runs the built server with a 500-part machine and 3,000 claims. The Settled and All tabs read every claim that the person may see, which took about 50 ms at that size and grows with it.

## The code
- share/ has what both sides use. Start at parts.stet, then payment.stet and statement.stet.
- src/ is the server. state.stet and saved_claim.stet have the data and its rules, and access.stet says who may do what. filing.stet is the dealer's side, and assessing.stet the assessor's.
- site/ is the page, which starts in site/src/app.stet.

The page uses Stet's look, data tables, dialogs, tabs, menus, toasts, icons and MultiSelect. It leaves out tree_view, since a part can be behind several others and so has no one place in a tree. Dealers tick plain boxes in place of a MultiSelect, so that they see each section's parts and prices at once.

## Putting it online
Stet's pages are experimental, and `stet doc KNOWN.pages` lists their known bugs.

For a hosting service, run `stet release --verify --target x86_64-linux-gnu` and then `stet deploy docker`, which adds a Dockerfile and out/backup. Ship everything in out/, and give it these settings. `stet doc DEPLOY BACKUPS` has the rest.
- HOST=0.0.0.0 serves other machines, and PORT is 8080 by default. HOSTS lists the names that people call it by, separated by commas, such as notes.example.com or a router's nas.lan or nas.fritz.box. The server refuses any other, apart from an address or a local name such as localhost.
- STET_BEHIND_PROXY=https says that a proxy in front of it handles TLS. With no proxy, as on a local network, set it to `none`. Passwords and cookies then travel unencrypted.
- DATA is the folder that it saves in, which has to be on a disk that lasts. After the first start, set DATA_THERE=1, so that it won't start empty if that disk is missing. Back it up with `out/backup --from FOLDER --to NEW_FOLDER`, and never with cp.
- ADMIN_EMAIL and ADMIN_PASSWORD add an admin. Use an address that's yours, since its mail can reset the password. If no admin can sign in, a new address adds another.
- SMTP is the mail relay's HOST:PORT, and SMTP_LOGIN is user:password@HOST if it needs a login. MAIL_FROM is the sender's address, and SITE_URL is where a mail's links lead.
