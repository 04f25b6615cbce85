# Reviews
Bugs 1 to 5 below have since been fixed. The gaps for the owner stay as they are.

## January 9, 2027, at 0423085
There are two bugs, both in the forms, and both seen in Chromium against the built server. I found no wrong amount on the server, and no way for a dealer to see another's claims.

The cases use Esempio Due, and Rossi at €50.00 an hour. ROS-0001 is for the Heating element of A-100, installed on May 10, 2024.

### Bug 1: the forms for correcting and adjusting come back with some changes missing, and don't say so
After a reload, or a link and then Back, the form looks as it was left, but part of it has gone. The dealer then claims too little.

**Correcting.** ROS-0002 is for the same part and machine, installed on May 10, 2025, so its form has the notice.
1. Open Correct. Type "pump" in "Find a part", and tick Rotary pump. Change the search to "steam", and tick Steam wand. The estimate is €440.00.
2. Follow the notice's link to ROS-0001, and press Back. A reload does the same.
3. Press "Save correction".

It should save all three parts, for €440.00, or say that a change was lost, since the form offers that link and brings the rest back. It saved Heating element and Steam wand, for **€272.67**, with no warning. The search is back too, so the unticked pump is out of sight, and only the estimate shows the loss.

**Adjusting.** Settle ROS-0001, open Adjust, give a reason, and tick the same two parts in the same way. The estimate is €244.33. Reload, and press "Open adjustment". It should name both parts. It named only Steam wand, for **€77.00**. An adjustment can't be edited, so putting that right takes another of the dealer's three.

**Changing the machine.** Copy Esempio Due as Tre. Correct a waiting claim: choose Tre, tick Heating element and Safety thermostat, and reload. It should still be for Tre. The ticks were back, but the machine was **Esempio Due** again, with no warning.

The form for a new claim kept its hidden ticks.

### Bug 2: a typed installation date can be erased
This is rare, and the empty field can't be sent.
1. On a new claim, choose Esempio Due and type A-100, which fills in May 10, 2024. Go to Payments.
2. In a second tab, open New claim, which has the draft. Change the serial number to B-200, type May 10, 2024, and close the tab.
3. In the first tab, open New claim and reload, or press "Continue here".

The date should stay, since NOTES.md says that a date that the dealer typed is never replaced. The draft came back with B-200 and **no date**. May 11, 2024, typed in the same way, was kept.

### For the owner to decide
These follow the rules as they're written. I tried each, and each could cost someone money.
- **A draft can carry one machine's date to another.** Let A-100's date be filled in, close the tab, continue the draft, and change the serial number to B-200. The date stays, with no notice, though nobody typed it.
- **A mistyped early date is permanent once it's settled.** After a claim that gives 2014 for 2024, that machine's new claims are filled in with 2014, and the true date counts as a later one. No adjustment changes a date.
- **A dealer can clear the notice while the earlier claim is waiting.** Correcting ROS-0001 to May 10, 2025 takes the notice off ROS-0002. The history says only "corrected it", and the old date is gone.
- **A retyped serial number is paid twice.** "A-100" and "SN A-100", for one day and one part, were each settled for €195.67, and neither is listed beside the other. Choosing another model also avoids the notice, though that claim is listed.
- **Two dealers can be paid for one visit.** The only sign is "Also claims Heating element" beside the assessor's statement. A dealer isn't told of another's installation date either, which is the open question in NOTES.md.
- **Serial numbers in another alphabet run together.** "Д-100" was refused as the same visit as "Б-100".
- **A split visit pays more.** Heating element and Safety thermostat come to €225.30 on one day, and €244.47 on two.
- **A dealer can pick up a price rise.** Saving a waiting claim unchanged took it from €195.67 to €269.17 once the part cost €200.00.
- **An admin can pay themselves,** by inviting a second address as a dealer's person and settling its claim.

### What else I tried, and found right
- 240 settlings of random claims and adjustments against my own model, with prices, times and the order of steps changing in between. Every total agreed to the cent.
- A stranger, someone with no dealer, another dealer, and someone who is moved to another dealer with a page open.
- A repeated request, eight sendings of one visit at once, two corrections that cross, and a restart after `kill -9`.
- Ruling and settling while the claim changes, or after going Back to another claim.
- Typing a date while a slow answer arrives, a two-digit year, February 29, the years 1 and 9999, a formula as a customer's name, and odd searches, pages and months.
- A claim for 500 parts, each behind all of those before it. Its statement takes 0.3 s, and its page about 7 s to draw.

### What's called proved
In a copy, `stet prove` still passed with all of these slips at once: a saved claim's statement with no lines, a dealer naming an approved part, a fourth adjustment, 120 days to adjust, 300 claims a day, 30 corrections, and a correction of just the installation date being dropped. The program has none of them. README.md now says that those parts are only tested.

## January 9, 2027, again, at 785b067
This one looked where the last didn't: at keeping the parts lists, and at accounts, mail and printing. There are three more bugs, each seen in Chromium against the built server. The code hasn't changed, so the two above are still open.

The cases use Esempio Due, and Rossi at €50.00 an hour. Each starts with ROS-0001, for the Heating element.

### Bug 3: a part that's removed and added back is paid twice on one visit
An assessor who removes a part by mistake has no other way to undo it.
1. Approve and settle ROS-0001, for €195.67.
2. On the machine's page, remove Heating element (4110). Add it back as it was: 4110, €126.50, 35 minutes, behind Boiler drain plug and Boiler insulation.
3. As Rossi, open Adjust on ROS-0001, tick Heating element (4110), and open the adjustment. Approve and settle it.

That part should be neither offered nor accepted. NOTES.md says that each part is claimed at most once on a visit, and that a second one has its own number. The form offered it, and the assessor's page gave its old ruling as **"Not claimed"**, with no warning. It was settled for €155.66, so the visit was paid **€351.33**, and not €195.67.

- **A shared step is paid twice too,** which SPEC.md rules out, even when the dealer is honest. Settle a claim for Pump motor. Remove Rotary pump and Pump motor, add both back, and then add the forgotten Rotary pump by an adjustment. One claim for both pays €365.50. This visit was paid **€383.83**, with the 22 minutes of Pump motor (4140) on both statements.
- **The warning of a repeated repair is lost.** A second claim for a machine's Control board (4200) names that part beside the first claim, under "Same serial number". One sent after the part was added back doesn't.

### Bug 4: a step that's typed under "Must come off first" is dropped, with no warning
1. On the machine's page, press "Add a part", and enter Safety valve, 4210, €10.00 and 5 minutes.
2. Under "Must come off first", type "Boiler insulation". Its one match is highlighted, and the field keeps the text.
3. Press "Add", or Tab and then "Add".

It should save that step, or stop and say that it hasn't been chosen, since the assessor can see it in the field. The dialog closed as usual, and the part was saved with **nothing to come off first**. A claim for it was settled for 5 minutes and **€14.17**, and not 28 minutes and €33.33. Every claim for that part is short until someone notices, and mending the list doesn't let an adjustment make up a settled one.

Enter picks the highlighted match, which works. But typing the step just as the page writes it, "Boiler insulation (4100)", gives "No matches", and Enter then saves the part without it. So does "Boiler insulation, Drip tray".

### Bug 5: "Keep mine" can save parts that nobody ticked
This is rare, and the wrong ticks are on the screen. Add a machine, Uno, with an empty list, and give it Part 1 to Part 20, in that order.
1. One of Rossi's people opens Correct on ROS-0001, and also ticks Steam wand.
2. A colleague corrects the same claim to Uno's Part 2, and saves.
3. The first presses "Save correction", and is told that the machine and the parts have changed. They press "Keep mine", and save.

It should keep Heating element and Steam wand, or clear the ticks, as choosing another machine does. It saved Uno's **Part 10 and Part 16**.

### More for the owner to decide
These follow the rules as they're written, and I tried each.
- **A mistake in the list can't be put right on a claim that has a ruling.** Steam wand was listed at €720.00 for €72.00, claimed, and refused for its price, and then the list was mended. The claim couldn't be withdrawn or sent again, and its appeal paid €725.00. So the visit gets that or nothing, and never the right €77.00.
- **"Approve remaining parts" cancels a taking back.** An assessor's adjustment that takes back Steam wand shows -€77.00, and that button makes it €0.00.
- **A visit of any age is paid at today's prices.** One from January 2013 was accepted and settled with no warning, since the machine was under warranty then.

### What else I tried, and found right
- Prices such as "12,50" and "1.250", in English and Italian browsers. Two assessors editing one part, and a loop through 500 parts. That list opens and saves in under 0.2 s.
- Two admins disabling or demoting each other at once, inviting someone again, a disabled person's link, and restarting with ADMIN_EMAIL set to a dealer's person or a demoted admin.
- Invitations while the mail relay is down, through a `kill -9`, and among addresses that it refuses or hangs on. The good ones arrived and worked.
- A dealer's open page is sent nothing when another dealer's claim is sent or settled. Someone else who signs in on the same browser, after a sign-out or an ended session, gets none of the draft.
- Ruling quickly on a slow network and offline, nine tabs at once, and time zones at both ends of the day.
- Printing a three-page statement and a month, and a spreadsheet with quotes, line breaks and Japanese in it.
- A data file that's cut short, and a second server on the same folder. Each refuses to start, and says why.
