# Warranty Desk

Warranty Desk is a web app in which espresso machine dealers claim back parts and labor from the maker. The maker's assessor lists each machine's parts, with a price, the minutes to remove and refit it, and whatever must come off first. A dealer enters a visit and ticks the parts that they replaced. The desk works out the labor, and pays a step that several repairs share only once. An assessor approves or refuses each part and settles the claim, and the dealer gets an itemized statement and a total for each month.

A settled claim is never reopened. To appeal a refusal, add a forgotten part or take back a wrong approval, either side opens an **adjustment** from the claim's page. That's ruled on like a claim, and pays the difference.

A machine's **date on record** is the earliest installation date on its other claims. A new claim's form fills it in, and a claim that gives a later one gets a notice, but isn't refused.

[SPEC.md](SPEC.md) is the brief, [NOTES.md](NOTES.md) has the rules, and [AGENTS.md](AGENTS.md) is a guide to the code.

## Running it

This starts the desk, which keeps its data in the folder data/:

    ADMIN_EMAIL=you@example.com ADMIN_PASSWORD=choose-a-long-one stet run

### A first claim
1. Open http://127.0.0.1:8080, and sign in with that address and password. You're the admin, who is also an assessor.
2. Under **Machines**, press **Load a made-up one to try**. That lists the Esempio Due.
3. Under **Dealers**, press **Add a dealer**. Enter the name `Rossi`, the town `Turin`, the code `ROS` and the rate `50`, and press **Add**.
4. Under **People**, press **Invite someone**. Enter `Rita` and `rita@example.com`, choose Rossi as her dealer, and press **Invite**.
5. `stet run` prints her mail instead of sending it. Copy its link, which begins `http://127.0.0.1:8080/reset#`, into a private window. Enter the password `another-long-one`, press **Set password** and **Sign in with it**, and sign in as Rita.
6. Press **New claim**, and choose Esempio Due. Enter the serial number `A-100`, May 10, 2026 for the installation, December 1, 2026 for the visit, and any customer and fault. Tick **Heating element** and **Safety thermostat**, and press **Send claim**.
7. Back in your own window, open **ROS-0001** under **Claims**. Press **Approve remaining parts**, **Settle claim** and **Settle**.

Rita's statement now lists these steps. Both repairs need three of them, which it marks "paid once".

| Remove and refit | Needed for | Time |
|-|-|-|
| Cup tray (4010) | both | 3 min |
| Side panels (4020) | both | 8 min |
| Boiler drain plug (4090) | the element | 25 min |
| Boiler insulation (4100) | both | 12 min |
| Heating element (4110) | the element | 35 min |
| Safety thermostat (4120) | the thermostat | 10 min |

Rossi is paid €147.80 for the parts and €77.50 for 93 minutes, which is **€225.30**. If you had refused the element, the thermostat would still have needed the shared steps, and Rossi would be paid €48.80.

## Limits to know about
- **An admin is trusted with both sides.** Only an admin invites people and says which dealer they work for, and an admin can also rule. So nothing stops one from inviting a second address and paying themselves. Admins can demote or disable each other.
- **A visit that's split over two days gets its steps twice,** since the desk can't know whether the machine was closed up in between. The two repairs above would get 116 minutes. Look under "Same serial number" beside the statement.
- **Two dealers can be paid for one visit.** The assessor sees the other dealer's claim under "Same serial number", but nothing is refused.
- **Serial numbers are compared only by the letters A to Z, in either case, and the digits.** So "a 100" is the same machine as "A-100", and "Б-100" is the same as "Д-100". "SN A-100" is another machine, whose claim is accepted for the same day and isn't shown beside the first.
- **A wrong price can't be mended on a claim that has a ruling.** To get round that, refuse the part and settle the claim. Then remove the part from its list, and add it at the right price under another number. The dealer can add that one by an adjustment.
- **A part that's added back under another number counts as another part,** so a visit can be paid for it again. To keep it the same part, add it back under its old number, and then edit that.
- **An installation date that's mistyped too early stays on record once its claim has a ruling.** Until then, a dealer who corrects that earlier claim can clear the notice from a later one. Dates aren't compared between claims that name different models.

## What's proved
`stet prove` shows that the following hold for every input. What they say of a claim's month, history, rulings, saved amounts and privacy holds for an adjustment too.

**The sums.** A step is paid exactly once if a part that isn't refused needs it, and otherwise not at all. The total is those parts' prices, plus their steps' time at the claim's rate, to the nearest cent. Approving another part never lowers the time. A statement lists each part and each step once, and until a claim is settled, its paid lines add up to its minutes and its parts.

**Settling.** A claim is settled for the amounts that it showed. From then on its statement, the list of claims and its month give those saved amounts. It's listed once, under its own dealer, in the month of its settling, and each dealer's total is the sum of their rows.

**Adjustments.** Once one is settled, the visit has been paid just what one claim would pay for the parts that then stand approved. A claim has only one open at a time, which carries on from the last, and keeps the claim's dealer, visit, rate and steps. It's never edited, and only the side that opened it withdraws it, before any ruling.

**Who changes what.** Only an assessor changes machines or dealers, and a claim's prices, times and rate come from those lists. Only an admin invites someone, enables an account or links a person to a dealer. A dealer changes only their own claims, and only until the first ruling. An assessor can't change a visit or take back a ruling. Nobody who has acted for the dealer on a claim rules on it or on its adjustments, or opens or withdraws an assessor's adjustment of it.

**The record.** A request that sends, corrects, withdraws, rules or settles changes just one claim, and each change is added to that claim's history. No claim is deleted or moved, and a settled or withdrawn one never changes. A dealer never has two claims for one serial number and day, apart from withdrawn ones.

**Who sees what.** A request can open a claim only for an assessor or for its own dealer. The reply to a request for a statement never depends on another dealer's claims. The date on record is the earliest on the other claims that the person may see, and a claim gets its notice exactly when one of those is earlier.

The proofs start once a request has been signed in, and end at the values that are sent to the page. They take the store and each person's role on trust. They say nothing of a call that panics, and most don't show that a fair request succeeds. The rules about changes don't cover what an earlier release saved.

## What's only tested
`stet test --scripts` runs the tests, which need Node 22.15 or later, Chromium and Python 3.9. Only they cover the following.
- The proofs know a part by its id. That a part which was added back is recognized, and so paid once, is only tested. The server looks for a second payment whenever an adjustment is opened, approved or settled.
- The limits on claims, corrections, adjustments and searches are proved to be checked every time, and so is which parts each side may adjust. That each check is the right one is only tested, as is the comparison that finds a correction unchanged.
- That a saved claim's statement is made from its own parts and rulings is only tested. So is that an adjustment's lines add up to its amounts.
- That a dealer learns nothing of another's claims by any other route, such as a list, a count or a refusal, is only tested.
- Every save checks that a parts list has no loop, that a part names each step once, that no dealer takes another's name, and that a refusal has a reason. None of that is proved.
- The tests alone cover how serial numbers are compared, warranty warnings, finding and sorting claims, the spreadsheet, and a month's grand totals.
- They also cover accounts, crashes, lost replies, what earlier releases saved and paid, and everything on the page, including that a form sends what was entered. Each race is tried in only 4 to 18 orders.

src/routes.tests compares the server with a plain model, and src/readme.tests follows the example above. The scripts in test/ run the built server with a 500-part machine, thousands of claims and the largest adjustments. The list of claims reads all of its rows, so it takes about 15 ms for 3,000 claims and 0.7 s for 300,000.

## The page's parts
The page uses Stet's look, data tables, dialogs, tabs, menus, toasts, icons and MultiSelect. It leaves out tree_view, since a part can be behind several others and so has no one place in a tree. Parts are ticked in plain boxes in place of a MultiSelect, so that each group's parts and prices are seen at once. Stet's pages are experimental, and `stet doc KNOWN.pages` lists their known bugs.

## Putting it online
Run `stet release --verify --target x86_64-linux-gnu` and then `stet deploy docker`, which adds a Dockerfile and out/backup. Ship everything in out/, and give it these settings. `stet doc DEPLOY BACKUPS` has the rest.
- HOST=0.0.0.0 serves other machines, and PORT is 8080 by default. HOSTS lists the names that people call it by, separated by commas, such as warranty.example.com. The server refuses any other, apart from an address or a local name such as localhost.
- STET_BEHIND_PROXY=https says that a proxy in front of it handles TLS. With no proxy, as on a local network, set it to `none`. Passwords and cookies then travel unencrypted.
- DATA is the folder that it saves in, which has to be on a disk that lasts. After the first start, set DATA_THERE=1, so that it won't start empty if that disk is missing. Back it up with `out/backup --from FOLDER --to NEW_FOLDER`, and never with cp.
- ADMIN_EMAIL and ADMIN_PASSWORD add an admin. Use an address that's yours, since its mail can reset the password. If no admin can sign in, a new address adds another.
- SMTP is the mail relay's HOST:PORT, and SMTP_LOGIN is user:password@HOST if it needs a login. MAIL_FROM is the sender's address, and SITE_URL is where a mail's links lead.

## Upgrading
**Take a backup first,** since an earlier release may not be able to read what this one saves.

**The first release let assessors invite people.** Those accounts and invitations still work, so if you ran it, have an admin check the list under People.

**An earlier release may have saved one part twice on a visit,** if that part was removed from its list and added back. What's settled stays, and an assessor can take a second payment back by an adjustment. The desk refuses to open, approve or settle an adjustment that would pay anything more twice. So leave such an adjustment without a ruling, and after the upgrade have it withdrawn and opened again, which pays the right amount. Once it has a ruling, a part that's behind the second copy of a paid step can only be refused, and the desk can't pay the dealer for it.

Those releases also kept no record of an edited part number, so a part that they renumbered is taken to have been added under its new one.
