# Notes

## Rules that always hold
### Who sees and does what
- **A dealer's people** see the parts lists, and their own dealer's rate, claims and payments. They send, correct, withdraw and adjust that dealer's claims.
- **An assessor** sees every claim, keeps the parts lists and the dealers, rules on claims and adjusts them. They can disable a dealer's person, or withdraw their invitation.
- **An admin** is an assessor who also invites people, says which dealer they work for, enables them and gives out roles.
- **Anyone else** sees no prices and no claims.
- A dealer never sees another dealer's claims or adjustments, and can't tell whether they exist.
- Only an admin lets someone act for a dealer.
- Only an admin enables an account that was disabled.
- Only an assessor changes a parts list or a rate.
- Only an assessor rules, and never on a claim that they sent or corrected themselves.
- Nobody rules on or settles an adjustment if they ever acted for the dealer on its claim or on any of that claim's adjustments, by sending, correcting, opening or withdrawing. An assessor may rule on one that they opened as an assessor.
- Nor does anyone who has acted for the dealer in those ways open or withdraw an assessor's adjustment of that claim.
- Only the dealer changes what a claim says about the visit.

### What is paid
- A step that several approved repairs share is paid exactly once.
- A step is still paid if any one approved repair needs it, even if the part itself was refused.
- No other step is paid, and no part but an approved one.
- A settled claim or adjustment is paid what its statement says, in exactly one month. No other is paid.
- A claim and its settled adjustments together pay, to the cent, what one claim for the parts that now stand approved would. Each step is paid once if any of those needs it, and otherwise not at all.
- One visit is one dealer, one serial number and one day, whatever the model. It has only one claim, apart from withdrawn ones.
- Visits on different days each get their own steps, since the desk can't know whether the machine was closed up in between.
- Labor is paid at the dealer's hourly rate in euros, which an assessor sets. There's no tax, travel or call-out fee.
- A claim's prices, minutes and rate come from the maker's lists, and never from the dealer. They're those of the moment when it was sent or last corrected, and not of the day of the visit. So a dealer can pick up a rise by saving a waiting claim again.
- A machine that's out of warranty isn't refused. Both sides see a warning, and the assessor decides. The warning rests on the installation date that the dealer enters.
- No part has to come off before itself, however long the chain.

### A part that's added back
- However the list has been edited, a visit is paid at most once for each part and each step, within the limit below. Whatever has been settled keeps its amounts.
- A part that's removed, and then added back under the number that a claim or its adjustments show for it, is the same part to that visit, whatever its name, price or minutes now are, and whichever release removed or added it. The visit keeps its ruling, and its saved price, minutes and steps. A new claim takes the list's. "Same serial number" counts it as the same part too.
- Editing a listed part's number leaves it the same part. That includes one that was added back, and one that's given a removed part's number. Two parts that were on the list together are different parts.
- A part that's added back under another number counts as another part, even if that number is then edited.

### The date on record
- A machine's date on record is the earliest installation date on its other claims: those with the same model and serial number that aren't withdrawn. Of several that give it, it comes from the one sent first. Adjustments don't count. For a dealer, only their own claims do, so they're never told of a date that another dealer gave.
- A later installation date is always pointed out to the assessor, however many claims the machine has.
- The date on record changes no amount and no saved claim. Nothing is refused for it, and a date is saved as it was entered.

### What can't change
- A dealer can't change or withdraw a claim once an assessor has begun ruling on it.
- A claim is settled only when every part has a ruling, and every refusal gives a reason.
- A settled or withdrawn claim never changes. A settled one is never reopened. A forgotten part or a wrong ruling is mended by an adjustment.
- A settled or withdrawn adjustment never changes, and nor does what a past month pays.
- What a settled claim pays never changes, even in a later release. Its minutes, parts, labor and total are saved when it's settled, and its statement, the claims list, the month and the spreadsheet give those.
- Only a part that's on the claim has a ruling.
- No claim is deleted or moved to another dealer, and its history is only added to.
- Every change to a claim is in its history, with who made it and when.

### Adjustments
- An adjustment follows a settled claim, and has a reason of up to 300 characters and at least one part, each named once. A claim has only one open at a time. They're numbered ROS-0001-A1, ROS-0001-A2 and so on, whichever side opens them.
- A dealer's names parts that now stand refused, or that were never ruled on and are on the visit or on its machine's list. An assessor's names only parts that were already ruled on for that visit.
- It's never edited. Anyone on the side that opened it can withdraw it until its first ruling, apart from an assessor who has acted for the dealer on its claim. A withdrawn one pays nothing and changes nothing: it moves no deadline, and fixes no price.
- It's ruled on, settled and recorded as a claim is, under the rules above.
- It pays what the whole visit comes to with each part's latest ruling, with labor rounded once, less what the claim and its earlier settled adjustments paid. That may be zero or negative, and is saved when it's settled.
- The rate is always the claim's. A part or step that the claim or a settled adjustment has keeps its saved price, its minutes and what must come off first, even if it was refused or has left the list. Any other is copied from the maker's list when the adjustment is opened.

### Forms
- A form saves what its user entered, or stops and says why. It never saves a part that nobody ticked.
- While "Must come off first" holds text, other than spaces, a part isn't added or saved. The form keeps what was entered, and says to choose the step or clear the text. A step is found by its name, its number, or both, as in "Boiler insulation (4100)".
- After a reload, or a link and Back, the forms for sending, correcting and adjusting come back with all that was entered. Saving or cancelling ends that. "Find a part" starts empty, so that every tick is in sight.
- A form that comes back is only its own person's, for its own claim, and never undoes a colleague's newer save without asking.
- Whenever a form's machine changes, the ticks that were made for the old one go. If it takes a colleague's machine, it takes their ticks too, and if it keeps its own machine, it keeps its own ticks, whatever is answered about the parts. Saving then stops, to say that the claim has changed.

### Limits
- A dealer sends at most 200 claims in one UTC day, by the time of sending. All of its people count together, and withdrawn claims count. Correcting and withdrawing still work that day.
- A claim is corrected at most 20 times. A save that changes nothing isn't a correction, and isn't refused. One that picks up a change to the maker's lists is a correction, and ticking the same parts in another order isn't.
- A dealer opens at most three adjustments for each claim, counting withdrawn ones, and only through the 90th UTC day after the claim, or its latest settled adjustment, was settled. Those days keep running while an assessor's adjustment is open. Adjustments aren't among the 200 a day. An assessor has no deadline or limit, and theirs aren't among the dealer's three.
- A refused request uses up no limit, and no claim's or adjustment's number.
- One dealer reaching a limit never hinders another.
- A part can't name the same step twice. One that was saved that way loses its repeats when it's edited on the page, and in a copy of its machine.
- A search of the claims has at most 200 characters.
- Whatever was saved over a limit still opens, and pays the same.

## Other rules that a user would notice
- Until a claim is settled, its total counts the parts that have no ruling yet, and says so. The dealer sees each ruling as it's made.
- Until a part of an adjustment has its new ruling, the estimate counts it as reversed, or as approved if it was forgotten. "Approve remaining parts" approves it either way.
- An assessor can change a ruling until the claim is settled, but can't take it back altogether.
- Labor is rounded once for each visit, to the nearest cent, and half a cent goes to the dealer.
- A claim is payable in the month when it's settled, by UTC. The app doesn't record that money was sent.
- An adjustment has its own row in the list of claims, and in the month when it's settled. An open one counts in the list's figures.
- A dealer's month may be negative, and then says that they owe the maker. Nothing is carried forward. The spreadsheet has negative amounts as plain numbers, and the figures at the top of a month are net of what's owed.
- Sending a settled visit again is refused, with advice to adjust its claim.
- A visit's date can't be before the installation, or a day that hasn't begun anywhere in the world. There's no deadline for claiming.
- A warranty runs from the installation date that the dealer enters, through the same day of its last month.
- When a claim's installation date is later than the date on record, a notice gives that date and links to its claim. It's on the claim's page, its adjustments' pages, and the forms for sending and correcting, and follows the claims as they stand now. It isn't printed, since an assessor's may name another dealer's claim.
- If the warranty, counted from the date on record, ended before the visit, the notice says when. A page uses the months that were saved with its claim, as the warning does, and a form uses the machine's months today.
- A new claim's form fills in "Installed on" with the date on record, once the model and serial number are entered. That follows a change to either, and is emptied if there's then no such date. A date that the dealer typed is never replaced, and the form for correcting fills nothing in. If an unsent claim is continued in another tab, or after its tab was closed, its date is kept as if it had been typed, even back in the tab that filled it in. So is a filled-in date that its dealer has since typed on another unsent claim in the same browser.
- Serial numbers are compared by their letters A to Z and their digits, whatever the case or punctuation, and that includes a search.
- A claim's page lists up to 20 other claims with its serial number, those whose visits are nearest, and links to the rest. A part that a settled adjustment added counts there as replaced on its visit, even if it was refused, as a claim's own parts do. An adjustment's page has that list too, for the parts that it names.
- A correction takes its parts from the list. So if a waiting claim's part has been added back, its form says that a ticked part is no longer listed, and the dealer ticks it again.
- Each part is claimed at most once on a visit. A machine that has two of something lists each, under its own number, and a part's number is always shown with its name.
- A withdrawn claim frees its visit for a new one.
- A machine lists up to 500 parts, though an adjusted visit may have more, since it keeps those that have left the list. A part can be removed only when no other is behind it. Machines and dealers can be renamed but not removed, and a dealer's code never changes. No two machines, and no two dealers, can be given the same name.
- Someone who moves to another dealer leaves their claims behind, and someone who becomes an assessor stops working for their dealer.
