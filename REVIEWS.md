# Reviews

## January 9, 2027, at 0423085
There are two bugs, both in the forms, and both seen in Chromium against the built server. I found no wrong amount on the server, and no way for a dealer to see another's claims.

The cases use Esempio Due, and Rossi at €50.00 an hour. ROS-0001 is for the Heating element of A-100, installed on May 10, 2024.

### Bug 1: the forms for correcting and adjusting come back with some changes missing, and don't say so
After a reload, or a link and then Back, the form looks as it was left, but part of it has gone. The dealer then claims too little.

**Correcting.** ROS-0002 is for the same part and machine, installed on May 10, 2025, so its form has the notice.
1. Open Correct. Type "pump" in "Find a part", and tick Rotary pump. Change the search to "steam", and tick Steam wand. The estimate is €440.00.
2. Follow the notice's link to ROS-0001, and press Back. A reload does the same.
3. Press "Save correction".

It should save all three parts, for €440.00, or say that a change was lost, since the form offers that link and brings the rest back. It saved Heating element and Steam wand, for **€272.67**, with no warning. The search is back too, so the unticked pump is out of sight, and only the estimate shows the loss.

**Adjusting.** Settle ROS-0001, open Adjust, give a reason, and tick the same two parts in the same way. The estimate is €244.33. Reload, and press "Open adjustment". It should name both parts. It named only Steam wand, for **€77.00**. An adjustment can't be edited, so putting that right takes another of the dealer's three.

**Changing the machine.** Copy Esempio Due as Tre. Correct a waiting claim: choose Tre, tick Heating element and Safety thermostat, and reload. It should still be for Tre. The ticks were back, but the machine was **Esempio Due** again, with no warning.

The form for a new claim kept its hidden ticks.

### Bug 2: a typed installation date can be erased
This is rare, and the empty field can't be sent.
1. On a new claim, choose Esempio Due and type A-100, which fills in May 10, 2024. Go to Payments.
2. In a second tab, open New claim, which has the draft. Change the serial number to B-200, type May 10, 2024, and close the tab.
3. In the first tab, open New claim and reload, or press "Continue here".

The date should stay, since NOTES.md says that a date that the dealer typed is never replaced. The draft came back with B-200 and **no date**. May 11, 2024, typed in the same way, was kept.

### For the owner to decide
These follow the rules as they're written. I tried each, and each could cost someone money.
- **A draft can carry one machine's date to another.** Let A-100's date be filled in, close the tab, continue the draft, and change the serial number to B-200. The date stays, with no notice, though nobody typed it.
- **A mistyped early date is permanent once it's settled.** After a claim that gives 2014 for 2024, that machine's new claims are filled in with 2014, and the true date counts as a later one. No adjustment changes a date.
- **A dealer can clear the notice while the earlier claim is waiting.** Correcting ROS-0001 to May 10, 2025 takes the notice off ROS-0002. The history says only "corrected it", and the old date is gone.
- **A retyped serial number is paid twice.** "A-100" and "SN A-100", for one day and one part, were each settled for €195.67, and neither is listed beside the other. Choosing another model also avoids the notice, though that claim is listed.
- **Two dealers can be paid for one visit.** The only sign is "Also claims Heating element" beside the assessor's statement. A dealer isn't told of another's installation date either, which is the open question in NOTES.md.
- **Serial numbers in another alphabet run together.** "Д-100" was refused as the same visit as "Б-100".
- **A split visit pays more.** Heating element and Safety thermostat come to €225.30 on one day, and €244.47 on two.
- **A dealer can pick up a price rise.** Saving a waiting claim unchanged took it from €195.67 to €269.17 once the part cost €200.00.
- **An admin can pay themselves,** by inviting a second address as a dealer's person and settling its claim.

### What else I tried, and found right
- 240 settlings of random claims and adjustments against my own model, with prices, times and the order of steps changing in between. Every total agreed to the cent.
- A stranger, someone with no dealer, another dealer, and someone who is moved to another dealer with a page open.
- A repeated request, eight sendings of one visit at once, two corrections that cross, and a restart after `kill -9`.
- Ruling and settling while the claim changes, or after going Back to another claim.
- Typing a date while a slow answer arrives, a two-digit year, February 29, the years 1 and 9999, a formula as a customer's name, and odd searches, pages and months.
- A claim for 500 parts, each behind all of those before it. Its statement takes 0.3 s, and its page about 7 s to draw.

### What's called proved
In a copy, `stet prove` still passed with all of these slips at once: a saved claim's statement with no lines, a dealer naming an approved part, a fourth adjustment, 120 days to adjust, 300 claims a day, 30 corrections, and a correction of just the installation date being dropped. The program has none of them. README.md now says that those parts are only tested.
