# Warranty Desk

A web app where espresso machine dealers claim back parts and labor from the maker. A dealer enters a visit and ticks the parts that they replaced. The desk works out what had to come off to reach them, and allows each step once. An assessor approves or refuses each part and settles the claim, and the dealer gets an itemized statement and a total for each month.

A settled claim is never reopened. To appeal a refusal, add a forgotten part or take back a wrong approval, either side opens an **adjustment** from the claim's page, which is ruled on like a claim and pays the difference.

A machine's **date on record** is the earliest installation date on its other claims. A new claim's form fills it in, and a claim that gives a later one gets a notice, but isn't refused. An assessor's comes from every dealer's claims, and a dealer's only from their own.

[SPEC.md](SPEC.md) is the brief, and [NOTES.md](NOTES.md) has the rules.

## Starting it

    ADMIN_EMAIL=you@example.com ADMIN_PASSWORD=choose-a-long-one stet run

Open http://127.0.0.1:8080 and sign in. The first screen lists what to set up: a machine (there's a made-up one to try), a dealer, and someone who works there. People join only by invitation, and `stet run` prints each mail instead of sending it.

Only an admin invites anyone, says which dealer they work for, enables a disabled account or gives out roles. Admins can demote or disable each other. **An admin is trusted with both sides:** they can also rule on claims, so nothing stops one from inviting a second address as a dealer's person and paying themselves.

    stet test --scripts    # the tests, which need Node 22.15 or later, Chromium and Python 3.9
    stet prove             # the proofs
    stet accept            # records the saved types, after they change

## What assessors have to watch for
One visit is one dealer, one serial number and one day. That has two limits:
- **A split visit.** Visits on different days each get their own steps, since the desk can't know whether the machine was closed up in between. On the made-up machine, the heating element and the safety thermostat get 93 minutes on one day, and 116 on two. Look under "Same serial number" beside the statement.
- **A retyped serial number.** Only case and punctuation are ignored, so "a 100" is the same machine as "A-100", but "SN A-100" is another. Its claim is accepted for the same day, and isn't shown beside the first. Nor are their installation dates compared, and the same goes for a claim under another model. Search the claims for the customer.

A part that's removed from a list and added back is still the same part to a visit, if it has the number that the visit shows for it. That has one limit:
- **A part that's added back under another number** counts as another part, so a visit can be paid for it again. Add it back under its old number, and then edit that. Earlier releases kept no record of an edited number, so a part that they renumbered is taken to have been added under its new one.

## What's proved
What's said here of a claim's month, history, rulings, saved amounts and privacy is proved of an adjustment too. A rule marked † is proved only in part, as [Where the proofs stop](#where-the-proofs-stop) explains.

About the sums, for every parts list and every set of rulings:
- A step counts exactly once if a part that isn't refused needs it, directly or through other parts, and otherwise not at all. A claim saves only the parts that it needs from the maker's list, and that changes no step.
- Until a claim is settled, its statement's total is the prices of the parts that aren't refused, plus their steps' time at the claim's rate, to the nearest cent.
- A statement lists each replaced part once with its price and ruling, and each step once with its minutes. Until it's settled, the lines that it shows as paid add up to the minutes and the parts in its total. †
- Settling saves the minutes, parts, labor and total that the statement showed, which are for exactly the approved parts and the time that they need. A withdrawn claim pays nothing.
- A settled claim's statement, its row in the list of claims and its row in the month give the saved amounts, even if a later release changes the sums.
- Approving another part never lowers the time, and one visit never gets more time than the same repairs would on two.

About adjustments:
- Once one is settled, the visit has been paid just what one claim would pay for the parts that then stand approved: their prices, each step that they need once, and labor rounded once at the claim's rate. †
- A claim has only one open at a time, which starts from where the last one, or the claim, left off. What it counts as already paid is the sum of their settled totals, so a withdrawn one adds nothing.
- It keeps the claim's dealer, visit and rate, and every step that the visit had. Any other step is as the maker's list has it when it's opened, except that it may come after the visit's own copy of a part that was added back. †
- A dealer can't name a part that stands approved, and an assessor can't name one that has no ruling. †
- It's saved with the reason and parts that the server received, and is never edited.
- Only the side that opened it withdraws it, and only before any ruling.
- Someone who has acted for the dealer on a claim can't rule on or settle its adjustments, or open or withdraw an assessor's. Acting means sending or correcting the claim, or opening or withdrawing one of the dealer's adjustments of it.
- A dealer never opens a fourth for one claim, or one that's over 90 days after the latest settling. †
- Its statement lists each named part once, with its old and new ruling, and each step that those need once, with whether the visit needed it before and after. †

About the date on record, however many claims a machine has:
- It's the earliest installation date on the other claims for that model and serial number that the person may see, leaving out withdrawn ones and adjustments. If there's any such claim, a date is found. A form is given the first claim that was sent with that date.
- A claim gets a notice exactly when one of those has an earlier date. The notice gives the earliest, and a claim that has it. An assessor is never refused it.
- Neither a form nor a notice is given a claim that the person may not see. That they give away nothing else about another dealer's claims is only tested.

About each month's payments:
- A settled claim is in exactly one month, that of its settling, and no other claim is in any.
- It's listed there once, under its own dealer's name, with its statement's amounts. Each dealer's total is the sum of their rows.

About every change that the server can make:
- Only an assessor changes machines or dealers, and none is removed.
- Only an admin invites someone, enables an account, or changes which dealer a person works for. An assessor can end that link only by removing the person, as when they withdraw an invitation.
- A dealer changes only their own claims, and only while those have no ruling. An assessor can't send, correct or withdraw a claim.
- An assessor can't change a claim's visit or prices, take back a ruling, or rule on a part that isn't on the claim.
- Every sending, correction, withdrawal, ruling and settling is added to the claim's history, with who did it and when. So nobody rules on a claim that they sent or corrected.
- A settled or withdrawn claim never changes, and nor do its saved amounts. No claim is deleted, moves to another dealer or loses any history.
- No dealer gets a 201st claim for one UTC day, and no claim a 21st correction. †
- A claim's prices, times and rate are copied from the maker's lists when it's sent or corrected. An adjustment's are as above.

About sending, correcting, withdrawing, ruling and settling, when they succeed:
- Each changes just one claim.
- Sending saves the visit as the server received it. So does correcting, unless nothing but the order of the ticks has changed. †
- Sending and correcting never give a dealer two claims for one serial number and day, apart from withdrawn ones.
- A ruling is saved on its own part alone. Approving the rest overturns no refusal, and settling changes no ruling.

About the list of claims: a search of over 200 characters is never run. †

About who sees what:
- A request can open a saved claim only for an assessor or for the claim's own dealer.
- Asking for a claim's statement gives that claim's own. Neither the reply nor a refusal depends on another dealer's claims, or on whether they exist. For the history, "Same serial number", the list of adjustments and the form for one, that's only tested.

### Where the proofs stop
- They start once a request has been signed in, and end at the values that are sent to the page. So that a form sends what was entered is only tested. They take the store on trust.
- † **A part that's added back.** The proofs know a part by its id, so "once" in them means once for each id. Which listed parts are the same as a visit's is only tested.
- † **A statement's lines** are proved right for the parts and rulings that they're made from. That a saved claim's or adjustment's statement has those lines is only tested, and so is that an adjustment's lines add up to its amounts.
- † **The limits, and which parts each side may name,** are proved to be checked every time. That each check is the right one is only tested, including its number and the day that the 90 are counted from.
- † **A correction** is proved to be saved unless the server finds it the same as the claim. That comparison is only tested.
- They say nothing of a call that panics. Nor do they show that a fair request succeeds, apart from an assessor's notice. But the checks of a visit's dates, of a repeated visit and of a claim's status never refuse a fair one.
- The rules about changes don't cover what an earlier release saved, apart from the two below that are checked at a start.

## What's checked as it runs
- On every save: a parts list has no loop, a new or edited part names each step once, a visit has one claim, a dealer isn't given another's name, a refusal has a reason, a settled claim has its amounts and a ruling on every part, and only an assessor sets someone else's name. The proved rules about changes are checked then too.
- When an adjustment is opened, approved or settled: it pays no part or step a second time under another id. Only a visit that an earlier release adjusted should be able to fail that.
- When a new release starts: each saved claim's status agrees with its history, which the months rest on, and its rulings are on its own parts.

## What's only tested
- That a dealer can't learn of another's claims or adjustments through any other route, as from a count or a refusal, and that someone with no dealer is refused everywhere.
- How serial numbers are compared, and that no two of a machine's parts have the same number.
- That the limits refuse nothing early, so that one dealer's claims never use up another's, and that a save that changes nothing isn't counted.
- That a fair adjustment is accepted and gets the next number, that the claim's page gives what the visit has been paid in all, and which parts count as replaced under "Same serial number".
- When a notice says that the warranty ended, the notice on the forms, and filling in the date. That the date on record changes no amount and refuses nothing is tested too, and only queries work it out.
- Who can give out roles. The proofs take each person's role as it's given.
- The names and marks on a statement's lines, the time saved by sharing steps, finding, sorting and paging the list of claims, its other columns, and the warranty warning. A settled statement's lines are still worked out from its saved parts and rulings.
- The amounts of the claims that the first release settled. src/first_release.stet has its own copy of that release's sums, which `stet check` won't let change. The tests start on a data folder that it wrote, in test/first_release, and adjust a claim from that and from test/second_release.
- Writing the spreadsheet from the proved rows, and the month's grand totals, which the page adds up.
- That a part that's added back is paid once, and named under "Same serial number". src/same_part.tests edits lists at random, and also starts on test/third_release, whose adjustments have one part twice.
- That the forms come back whole, that ticks stay with their machine when two corrections cross, that a typed date is kept, and that a step that isn't picked stops its form.
- Accounts, stale screens, races, lost replies, crashes, and everything on the page, including that each table fits a phone that's 390 pixels wide. Each race is tried in only 4 to 18 orders.

src/routes.tests plays generated actions on both the server and a plain model, and compares what's accepted, each claim's and adjustment's amount, what each visit has been paid in all, each person's notices, and each month's spreadsheet.

test/full_size.py runs the built server with a 500-part machine and 3,000 claims from one dealer, settles 500 of them, and sends the longest searches and sort orders. test/flood.py has one dealer send 1,200 of the largest claims, all for one machine, and tries every query that a dealer may call. A day allows only 200, so both send theirs to testing/days_ago.stet, which serves the same routes with its clock set back, and which they build with `stet`. Each tab of the claims list reads all of its claims, one at a time, so it slows as they grow: about 15 ms for 3,000, 0.15 s for that flood, and 0.7 s for 300,000 ordinary ones. Finding the date on record reads all of the machine's claims in the same way, which takes under 0.2 s for that flood.

test/largest_adjustments.py takes a visit to 2,000 parts, which is the most that it can have, names them all, adds 200 more adjustments, and then removes the whole list and adds it back. Each request there takes under 0.1 s. An adjustment saves the visit's steps twice, as they were and as they are, so it takes about twice the room of its claim.

## The code
- share/ has what both sides use. Start at parts.stet, then payment.stet, standing.stet and statement.stet.
- src/ is the server. state.stet, saved_claim.stet and saved_adjustment.stet have the data and its rules, first_release.stet reads older claims, and access.stet says who may do what. filing.stet is the dealer's side, assessing.stet the assessor's, and adjusting.stet opens adjustments. same_part.stet recognizes a part that was added back, on_record.stet finds the date on record, payments.stet has the months, and privacy.stet is only a proof.
- site/ is the page, which starts in site/src/app.stet.

The page uses Stet's look, data tables, dialogs, tabs, menus, toasts, icons and MultiSelect. It leaves out tree_view, since a part can be behind several others and so has no one place in a tree. Parts are ticked in plain boxes in place of a MultiSelect, so that each group's parts and prices are seen at once.

## Putting it online
Stet's pages are experimental, and `stet doc KNOWN.pages` lists their known bugs.

**Take a backup before you upgrade,** since an earlier release can't read an adjustment, or a machine that this one has saved.

**An earlier release may have saved one part twice on a visit,** if that part was removed from its list and added back. What's settled stays, and an assessor can take a second payment back by an adjustment. The desk refuses to open, approve or settle an adjustment that would pay anything more twice. So leave such an adjustment without a ruling, and after the upgrade have it withdrawn and opened again, which pays the right amount. Once it has a ruling, a part that's behind the second copy of a paid step can only be refused, and the desk can't pay the dealer for it.

**If you're upgrading from the first release,** which didn't save settled amounts, take a backup first, since that release can't start again once this one has saved a claim. Assessors could invite people then, and those accounts and invitations still work, so have an admin check the list at /people.

For a hosting service, run `stet release --verify --target x86_64-linux-gnu` and then `stet deploy docker`, which adds a Dockerfile and out/backup. Ship everything in out/, and give it these settings. `stet doc DEPLOY BACKUPS` has the rest.
- HOST=0.0.0.0 serves other machines, and PORT is 8080 by default. HOSTS lists the names that people call it by, separated by commas, such as notes.example.com or a router's nas.lan or nas.fritz.box. The server refuses any other, apart from an address or a local name such as localhost.
- STET_BEHIND_PROXY=https says that a proxy in front of it handles TLS. With no proxy, as on a local network, set it to `none`. Passwords and cookies then travel unencrypted.
- DATA is the folder that it saves in, which has to be on a disk that lasts. After the first start, set DATA_THERE=1, so that it won't start empty if that disk is missing. Back it up with `out/backup --from FOLDER --to NEW_FOLDER`, and never with cp.
- ADMIN_EMAIL and ADMIN_PASSWORD add an admin. Use an address that's yours, since its mail can reset the password. If no admin can sign in, a new address adds another.
- SMTP is the mail relay's HOST:PORT, and SMTP_LOGIN is user:password@HOST if it needs a login. MAIL_FROM is the sender's address, and SITE_URL is where a mail's links lead.
