# Notes

There are no open questions about the spec. What's said here of seeing, ruling on, settling and paying a claim, and of its history, holds for an adjustment too.

## Rules that always hold
### Who sees and does what
- **A dealer's people** see the parts lists, and their own dealer's rate, claims and payments. Only they send, correct and withdraw its claims. They can't tell whether another dealer has any.
- **An assessor** sees every claim. Only an assessor rules, settles, or changes a parts list or a dealer. They can disable a dealer's person, or withdraw their invitation.
- **An admin** is an assessor, and the only one who invites people, says which dealer they work for, enables them or gives out roles.
- **Anyone else** sees no prices and no claims.
- Nobody who has acted for the dealer on a claim rules on it or on its adjustments, settles them, or opens or withdraws an assessor's adjustment of it. Acting means sending, correcting or withdrawing the claim, or opening or withdrawing a dealer's adjustment. An assessor may rule on one that they opened as an assessor.

### What is paid
- A visit is paid for its approved parts, and for each step that any of them needs, exactly once. That includes the step of a part that was itself refused. Nothing else is paid, so there's no tax, travel or call-out fee.
- A claim and its settled adjustments together pay, to the cent, what one claim for the parts that now stand approved would. So an adjustment may pay nothing, or take money back.
- A settled claim pays the minutes, parts, labor and total that its statement showed, in the UTC month of its settling. Those are saved then, and every screen and spreadsheet gives them, even in a later release. No other claim is paid.
- One visit is one dealer, one serial number and one day, whatever the model. It has only one claim, apart from withdrawn ones.
- A claim's prices, minutes and rate come from the maker's lists when it's sent or last corrected, and never from the dealer. So a dealer can pick up a rise by saving a waiting claim again.
- An adjustment has its claim's rate. A part or step that the claim or a settled adjustment has keeps its saved price, its minutes and what must come off first, even if it was refused or has left the list. Any other is copied from the list when the adjustment is opened.
- No part has to come off before itself, however long the chain.

### A part that's added back
- A part that's removed, and added back under the number that a visit shows for it, is the same part to that visit and under "Same serial number", whatever its name, price or minutes now are. So the visit is paid for it at most once.
- Editing a listed part's number never makes it another part, even if it's given a removed part's number. Two parts that were on the list together are different parts.

### What can't change
- Nobody changes or withdraws a claim once it has a ruling, apart from an assessor who rules on it or settles it. A settled or withdrawn claim never changes.
- Only a part that's on the claim has a ruling, and every refusal gives a reason. A claim is settled only when every part has a ruling.
- No claim is deleted or moved to another dealer. Every change to it is added to its history, with who made it and when.

### Adjustments
- An adjustment follows a settled claim, and has a reason of up to 300 characters and at least one part, each named once. A claim has only one open at a time. They're numbered ROS-0001-A1, ROS-0001-A2 and so on, whichever side opens them.
- A dealer's names parts that now stand refused, or that were never ruled on and are on the visit or on its machine's list. An assessor's names only parts that were already ruled on for that visit.
- It's never edited, and only the side that opened it withdraws it. A withdrawn one moves no deadline, and fixes no price.

### The date on record
- It's the earliest installation date on the other claims that have the same model and serial number, leaving out withdrawn ones and adjustments. Of several that give it, it comes from the one sent first. For a dealer, only their own claims count.
- A later date is always pointed out to the assessor, however many claims the machine has.

### Forms
- A form saves what its user entered, or stops and says why. It never saves a part that nobody ticked.
- After a reload, or a link and Back, the forms for sending, correcting and adjusting come back with all that was entered, until they're saved or cancelled. Such a form is only its own person's, for its own claim, and never undoes a colleague's newer save without asking.
- Ticks stay with the machine that they were made for, and go when the form's machine changes. If it takes a colleague's machine, it takes their ticks too, and if it keeps its own, it keeps its own ticks. Saving then stops, to say that the claim has changed.

### Limits
- A dealer sends at most 200 claims in one UTC day. All of its people count together, and withdrawn claims count, but adjustments don't.
- A claim is corrected at most 20 times. A save that picks up a change to the maker's lists counts. One that changes nothing but the order of the ticks doesn't, and isn't refused.
- A dealer opens at most three adjustments for each claim, counting withdrawn ones, and only through the 90th UTC day after the claim, or its latest settled adjustment, was settled. Those days keep running while an assessor's adjustment is open. An assessor has no deadline or limit.
- A machine lists up to 500 parts, and a part can't name the same step twice. A search of the claims has at most 200 characters.
- A limit refuses only the request that would pass it, which uses up nothing, not even a number. It never hinders another dealer, or what's already saved.

## Other rules that a user would notice
- Until a claim is settled, its total counts the parts that have no ruling yet, and says so. In an adjustment, such a part counts as reversed, or as approved if it was forgotten, but "Approve remaining parts" approves it either way.
- The dealer sees each ruling as it's made. An assessor can change one until the claim is settled.
- Labor is rounded once for each visit, and half a cent goes to the dealer.
- An adjustment has its own row in the list of claims and in its month. An open one counts in the list's figures.
- A dealer's month may be negative, and then says that they owe the maker. Nothing is carried forward, and the app doesn't record that money was sent. The spreadsheet has negative amounts as plain numbers, and the figures at the top of a month are net of what's owed.
- Sending a settled visit again is refused, with advice to adjust its claim.
- A visit's date can't be before the installation, or a day that hasn't begun anywhere in the world. There's no deadline for claiming.
- A warranty runs from the installation date that the dealer enters, through the same day of its last month, or that month's last day if it's shorter. A later visit isn't refused. Both sides see a warning, and the assessor decides.
- The notice of a later installation date gives the date on record, links to its claim, and follows the claims as they stand now. It's on the claim's page, its adjustments' pages, and the forms for sending and correcting. It isn't printed, since an assessor's may name another dealer's claim.
- If the warranty, counted from the date on record, ended before the visit, the notice says when. A page uses the months that were saved with its claim, as the warning does, and a form uses the machine's months today.
- A filled-in date follows a change to the model or the serial number, and is emptied if there's then no date on record. A typed date is never replaced. A date counts as typed once its unsent claim is continued in another tab, or after its tab was closed, or once the dealer types the same date on another unsent claim in that browser.
- "Find a part" starts empty when a form comes back, so that every tick is in sight.
- A search of the claims finds a serial number in any spelling that counts as the same one.
- A claim's page lists up to 20 other claims with its serial number, those whose visits are nearest, and links to the rest. A part that a settled adjustment added counts there as replaced on its visit, even if it was refused, as a claim's own parts do. An adjustment's page has that list too, for the parts that it names.
- A correction takes its parts from the list. So if a waiting claim's part has been added back, its form says that a ticked part is no longer listed, and the dealer ticks it again.
- Each part is claimed at most once on a visit. A machine that has two of something lists each, under its own number, and a part's number is always shown with its name.
- While "Must come off first" holds text, other than spaces, a part isn't added or saved, and the form says to choose the step or clear the text. A step is found by its name, its number, or both, as in "Boiler insulation (4100)".
- A part that was saved with the same step twice loses its repeats when it's edited on the page, and in a copy of its machine.
- A part can be removed only when no other is behind it. An adjusted visit keeps the parts that have left the list, so it may have more than 500.
- Machines and dealers can be renamed but not removed, and a dealer's code never changes. No two machines, and no two dealers, can be given the same name.
- Someone who moves to another dealer leaves their claims behind, and someone who becomes an assessor stops working for their dealer.
