# Reviews

## 2027-01-08, of b825362

Two bugs, neither in the ranking or the sums. I tried the built site in Chromium, with mouse clicks and key presses:

- 120 generated cases, with amounts from a cent to just under a trillion, odd names and dates at the edges. Each had three tries at a round, with disputes and the least payment changed in between. The estimates, the limits, 190 schedules and 170 refusals all matched a model that I wrote separately.
- Odd amounts and dates, a German browser, double clicks, two tabs, a killed browser, and full storage.
- Replacing a case and getting it back, a file from each version, a file cut short, and an unreadable saved case.
- 2,013 claims through 23 rounds, 2,000 claims from one creditor, and printing. No step took more than a few seconds.

### Bugs

**1. Once the warning about a failed save is dismissed, later rounds and claims are lost without one.**

- Input: fill the browser's storage. I added 2,000 suppliers to the sample, made $50,000,000 available, and recorded 20 rounds of $1,000,000. Confirm round 21, and dismiss "Your changes couldn't be saved on this device." Confirm round 22, and two minutes later round 23. Save a new claim, and reload. The sample does the same if other data has filled the site's storage.
- Right answer: a warning for each of those saves, or one that stays while the case is unsaved. README.md says, "If a save fails, the page says so."
- What happened: only round 21 warned. Rounds 22 and 23 each opened a schedule to print, and the claim opened as number 2014, as if they were saved. The reload asked nothing, and lost them all. "Paid so far" fell from $22,976,380.44 to $19,980,980.95, so that money can be paid again.

**2. A second click saves a half-typed pledge date as blank.**

- Input: in the sample, Lee Park lent $50,000 on 2023-01-01, the claim was received on 2026-11-16, and Workshop machinery was pledged on 2026-06-01. Save it, and change its answers. Under Security, delete the date's year, or type the year as "26". Double-click "Save changes", or click it twice slowly.
- Right answer: nothing is saved, and Lee's estimate stays $11,389.66. README.md says, "A half-typed one is pointed out, and isn't saved as blank."
- What happened: the first click warned, but also emptied the field, and the second saved the claim with no pledge date. Lee went ahead of the bank and gets $50,000.00. The bank's estimate fell from $126,833.80 to $88,223.46. A double click on "Back" or on another question's tab drops the date too, and the next save stores the blank. "Next" is safe.

### For the owner to decide

These follow the rules in README.md, but could hurt someone. The worst is first.

1. **Taking back a mistaken move pays a creditor twice.** After a first round of $80,000 in the sample, save Tom Okafor's claim 3 under Dana Ruiz. Change it back, choosing "Move this claim alone". His $6,800 went to Dana with the claim, and stays with her. His letter says that he's been paid $0.00, and hers that she's overpaid by $5,686.96. A round of $10,000 then pays him $6,800 again. The page warns that Dana is overpaid, but says nothing of Tom. To put it right, the accountant has to undo the rounds back to the first, or open an earlier download. Should a payment be able to go back?
2. **Moving a creditor's last claim drops their debt to the company, with no warning.** Save Northwood's claim 7 under Quayside Properties, and move it back. Northwood's $6,000 offset is gone, and the claim's estimate rises from $30,600.00 to $31,810.89. Should saving ask first?
3. **A short form of a name earns a second cap.** A wage claim of $15,000 from "D. Ruiz" all gets priority, though Dana Ruiz has used her cap. Known names are only suggested while typing. Should saving ask about a near match?
4. **One tiny priority claim blocks a least payment.** Add a $10 wage claim to the sample, and a first round of $80,000 with a least payment of $25 is refused. The accountant has to lower the least payment for everyone in that round. Should such a sum be paid anyway?

## 2027-01-08, second review, of ace84e4

One small bug, and no wrong sum. The code is the same as in the review above, so its bugs and questions stand. I tried the built site in Chromium, where that review hadn't looked:

- About 350 random steps across three open tabs, mixing moves, pledges, disputes, removals, rounds, undos and opened files. Nothing panicked, only a round, an undo or a file changed the total paid, and the screens that I reloaded showed the same figures as before.
- Back and Forward during an interview or a question, a frozen tab, a page that Back restores, a lost connection, blocked storage, and Escape on an unreadable case.
- Names such as `__proto__`, `42` and `=1+1` through a reload and a CSV, Enter and Tab while names are suggested, sorting and searching, and odd addresses.
- Six languages, time zones on both sides of the date line, a phone's width, a letter printed in dark mode, and a wide schedule on A4.
- 3,000 claims, each with its own pledged property. Each screen that I timed opened in under a second, and a round's schedule and CSV had all 3,008 rows.

### Bugs

**1. Renaming a creditor in another tab throws away unsaved answers about their claim, with no warning.**

- Input: in the sample, change the answers of Dana Ruiz's claim 2. Make the amount $2,900, dispute $500 of it, and don't save yet. In a second tab, change claim 1's name to Dana Ortiz, and choose "Correct the name on all". Back in the first tab, click "Save changes".
- Right answer: Dana Ortiz's claim 2 is for $2,900, with $500 rejected. README.md says, "If another tab changes an open interview's creditor, the interview takes their new name and whichever details changed." The answers do last if the second tab gives her a new address, or respells her as "DANA RUIZ". README.md also lets a form take the saved version when another tab changes its claim, but nobody edited claim 2.
- What happened: the first tab went back to question 1 with the old answers, and gave no warning. Saving left the claim at $2,400 with no dispute, so no round would hold a reserve for one.

### For the owner to decide

README.md rules out none of these, but they could hurt someone. The worst is first.

1. **An interview can be saved into another company's case.** Answer all six questions for a wage claim from Dana Ruiz. In a second tab, open another company's file. The first tab gives no warning, and never names the company. "Save the claim" made her a priority creditor of the other company. Should the interview say that the case was replaced?
2. **A round can pay out everything while claims can still arrive in time.** The sample's claims are due by 2026-12-15, but a round of $93,420 dated 2026-11-20 is recorded with no warning. Then add $9,000 of wages from 2026-09-15, received on 2026-12-01. They have priority, but only $1,342.47 is left, and five creditors are overpaid. Should a round before the deadline warn?
3. **A round's limit counts property that may not have been sold.** The sample has $90,920, but its limit is $93,420, since the forklift should sell for $2,500 more than its debt. A round of $93,420 pays $92,077.53, which is more than the money available. If the forklift then sells for $7,000, five creditors are overpaid. Should a preview say how much depends on a sale?
4. **The same claim can be entered twice.** Enter Priya Nair's $4,500 deposit again, with the same dates. The first question says that she's already in the case, but nothing points out the matching claim. Her estimate rises from $3,525.00 to $5,003.27. Should saving ask?
5. **The last of the fund can't be paid.** In the sample, make the dispute final and the money available $90,000, and share the whole $92,500. Five creditors then have $0.10 in all "still to come", but a round of $0.10 is refused. It grows with the case: with $95,000,000 available and the bank's loan at $150,000,000, it's $64.87. Should a last round pay each estimate exactly?
