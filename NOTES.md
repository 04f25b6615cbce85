# Notes

## Open questions
Each says what the app does until the owner decides.

- **May an assessor enable an account that was disabled?** No, only an admin. The ticket says that assessors can still disable, and that only an admin lets someone act for a dealer, which enabling does. So an assessor who disables the wrong person has to ask an admin.

## Rules that always hold
### Who sees and does what
- **A dealer's people** see the parts lists, and their own dealer's rate, claims and payments. They send, correct and withdraw that dealer's claims.
- **An assessor** sees every claim, keeps the parts lists and the dealers, and rules on claims. They can disable a dealer's person, or withdraw their invitation.
- **An admin** is an assessor who also invites people, says which dealer they work for, enables them and gives out roles.
- **Anyone else** sees no prices and no claims.
- A dealer never sees another dealer's claims, and can't tell whether they exist.
- Only an admin lets someone act for a dealer.
- Only an assessor changes a parts list or a rate.
- Only an assessor rules, and never on a claim that they sent or corrected themselves.
- Only the dealer changes what a claim says about the visit.

### What is paid
- A step that several approved repairs share is paid exactly once.
- A step is still paid if any one approved repair needs it, even if the part itself was refused.
- No other step is paid, and no part but an approved one.
- A settled claim is paid what its statement says, in exactly one month. No other claim is paid.
- One visit is one dealer, one serial number and one day, whatever the model. It has only one claim, apart from withdrawn ones.
- Visits on different days each get their own steps, since the desk can't know whether the machine was closed up in between.
- Labor is paid at the dealer's hourly rate in euros, which an assessor sets. There's no tax, travel or call-out fee.
- A claim's prices, minutes and rate come from the maker's lists, and never from the dealer. They're those of the moment when it was sent or last corrected, and not of the day of the visit. So a dealer can pick up a rise by saving a waiting claim again.
- A machine that's out of warranty isn't refused. Both sides see a warning, and the assessor decides. The warning rests on the installation date that the dealer enters, which nothing checks.
- No part has to come off before itself, however long the chain.

### What can't change
- A dealer can't change or withdraw a claim once an assessor has begun ruling on it.
- A claim is settled only when every part has a ruling, and every refusal gives a reason.
- A settled or withdrawn claim never changes. A settled one is never reopened, even for a forgotten part or a wrong ruling.
- What a settled claim pays never changes, even in a later release. Its minutes, parts, labor and total are saved when it's settled, and its statement, the claims list, the month and the spreadsheet give those.
- Only a part that's on the claim has a ruling.
- No claim is deleted or moved to another dealer, and its history is only added to.
- Every change to a claim is in its history, with who made it and when.

### Limits
- A dealer sends at most 200 claims in one UTC day, by the time of sending. All of its people count together, and withdrawn claims count. Correcting and withdrawing still work that day.
- A claim is corrected at most 20 times. A save that changes nothing isn't a correction, and isn't refused. One that picks up a change to the maker's lists is a correction, and ticking the same parts in another order isn't.
- A refused request uses up neither limit, and no claim number.
- One dealer reaching a limit never hinders another.
- A part can't name the same step twice. One that was saved that way loses its repeats when it's edited on the page, and in a copy of its machine.
- A search of the claims has at most 200 characters.
- Whatever was saved over a limit still opens, and pays the same.

## Other rules that a user would notice
- Until a claim is settled, its total counts the parts that have no ruling yet, and says so. The dealer sees each ruling as it's made.
- An assessor can change a ruling until the claim is settled, but can't take it back altogether.
- Labor is rounded once for each claim, to the nearest cent, and half a cent goes to the dealer.
- A claim is payable in the month when it's settled, by UTC. The app doesn't record that money was sent.
- A visit's date can't be before the installation, or a day that hasn't begun anywhere in the world. There's no deadline for claiming.
- A warranty runs from the installation date that the dealer enters, through the same day of its last month.
- Serial numbers are compared by their letters A to Z and their digits, whatever the case or punctuation, and that includes a search.
- A claim's page lists up to 20 other claims with its serial number, those whose visits are nearest, and links to the rest.
- Each part is claimed at most once on a visit. A machine that has two of something lists each, under its own number, and a part's number is always shown with its name.
- A withdrawn claim frees its visit for a new one.
- A machine lists up to 500 parts. A part can be removed only when no other is behind it. Machines and dealers can be renamed but not removed, and a dealer's code never changes. No two machines, and no two dealers, can be given the same name.
- Someone who moves to another dealer leaves their claims behind, and someone who becomes an assessor stops working for their dealer.
