# Where This Claim Ranks

When a company fails, a case accountant has to decide where each creditor stands in line. This page asks six questions about a claim, splits it into secured, priority and ordinary parts, estimates what each part will be paid, and drafts the letter that explains why. It then works out the real payments in rounds, with a reserve for open disputes.

It runs in the browser with no server, and the case stays on your device. Its ranking scheme is a sample, and is the law of no country. It's written in Stet, whose pages are experimental, and has only been tried in Chromium.

## Try it

You need Stet, and Node 22.15 or later. Run this in the project's folder, and open http://127.0.0.1:8080.

    stet run --watch

The page opens on a made-up company with 13 claims. This example adds a fourteenth. If you've already changed the case, first go back to the sample with **Case**, **New case** and **Use the sample case**, which replaces your own.

**Rank a claim.** Choose **Interview**, and give these answers, with **Next** after each of the first five.

1. The creditor's name is Lee Park.
2. The debt is for "Wages or holiday pay", and the amount claimed is 20000.
3. It arose on September 1, 2026, and the claim was received on November 2, 2026.
4. No property was pledged.
5. Yes, they owe the company, and the total is 1000.
6. None of it is disputed. Choose **Save the claim**.

The claim splits into an offset of $1,000.00, priority wages of $15,000.00, which is the cap, and an ordinary part of $4,000.00. The wages will be paid in full, and the ordinary part should get $725.10, so the estimate is $15,725.10.

**Draft its letter.** Choose **Draft the letter**. It says "I estimate that you will be paid $15,725.10", and gives the reason for each part. You can print, copy or download it.

**Pay a round.** Choose **Payments**, enter December 31, 2026 as the date and 80000 as the amount to share, and choose **Preview the round**. The round reaches the ordinary class at 4.1501%. It pays $79,833.87, holds $166.01 for Northwood Timber's open dispute, and leaves $0.12. Choose **Confirm round 1** to record it and see its schedule. Lee's letter now says "You have been paid $15,166.00 from it, so $559.10 is still to come."

There are three other screens. **Claims** lists the claims and shows where the money runs out, with a marker that you can drag to try another fund. **Case** has the dates, money, property, caps and windows, and lets you start, download or open a case. **Scheme** explains the ranking and the rounds.

To publish the page, run `stet release`, and serve site/dist at the top of a site, with index.html for any path that isn't a file.

## What's proved and what's only tested

The sums are proved for every case. A claim's parts add up to it, a cap covers all of a creditor's claims, higher classes are paid first, and no cent is made or lost in an estimate or a round. It's also proved that changing a claim leaves unrelated creditors alone, that no change to a claim loses a recorded payment, and that the page asks before it removes a claim, undoes a round or replaces your case. **Each rule below that is proved says so, and the others are only tested.**

The proofs are about the case that's open in the page. They don't rule out a panic, which is what happens in place of a wrong figure if a sum or an index is out of range. What they say a creditor has been paid is what the case now counts as theirs, which after a move may not be what they really received.

These are only tested, even where a proved rule relies on them:

- **Which names match** is tested on generated spellings, and on names that have to stay apart.
- **The tables that the proofs share with the code** give the order of the classes, the class that each kind of debt can reach, and where each part is listed. Generated cases, and runs of three rounds, are compared with a slow model that places one cent at a time. That also tests who gets an odd cent.
- **The letters** of generated cases with no rounds have every figure compared with that model. What a letter gives as paid or due is tested on generated dates. Its other words, and a round's schedule, CSV and reason for refusal, are tested on examples.
- **The screens** are tested by page tests, which compare them with sums done by hand. They cover turning answers into a claim, the interview's checks, what each question says and its buttons do, saving in the browser, and two tabs at once. The interview's part in moving payments is also only tested, on generated runs of moves, corrections, removals and rounds.
- **Opening an older case** is tested with a file from each version. The steps to versions 3 to 6 are proved to keep every claim and never to panic. The one that joins creditors is proved to list each one whom it changes, and those to 5 and 6 to keep the rounds and each creditor's total.

To check it all, run `stet prove --thorough` and then `stet test --thorough --scripts`. Some tests need Chromium. Any test file also runs alone, as in `stet test site/src/views/round_screen.tests`.

## Rules that must always hold

**Ranking and estimates.** These are all proved.

- Every claim is ranked once, and its ranked, offset and rejected parts add up to it, to the cent.
- A priority cap covers all of one creditor's claims in that class, and nothing is marked as over it until they've had all of it.
- No offset or property is used beyond its amount. No creditor is paid while their offset is unused, and no pledged debt is unsecured while its property has value left.
- No offset comes off a part while the same creditor has a part left in a lower class. Secured parts count as highest.
- No pledge is secured while an earlier one on that property has a part in line.
- A class gets nothing from the general fund until every higher class is paid in full, and then gets all that's left, up to what it's owed. Each claim's estimate in a class is less than a cent from its exact share, and no part gets more than its amount. This holds for the marker's trial fund too.
- The general fund is the money available, plus what each property's debts leave of its value. The estimates and what's left over add up to all the money and property, and a claim's or a class's figures are the sums of its parts'.

**Rounds.** These are all proved.

- A round's payments, reserve and remainder add up to its amount.
- No payment takes a creditor beyond their estimate from the general fund, as it stands when the round is worked out.
- A round pays nothing in a class until every higher class is paid, and reserved for, in full. With a least payment, this is checked for every round, and one that would break it is refused.
- A least payment only delays. A creditor's whole payment waits just if it's under the least payment, and then stays in the remainder and isn't counted as paid. The line, the reserves and the other payments are the same as without it.
- Only undoing a round, or replacing the whole case, alters a recorded round or lowers the total paid. Every cent that's been paid belongs to a creditor who has a claim.
- Moving a claim and moving it straight back leaves every creditor's total paid as it was.

**Saving an interview.** These are all proved.

- It leaves the case's details and the record of its rounds alone.
- It can change only two creditors: the one whom it names, and the one who had the claim before.
- Their other claims can only change whose name they're under, and only if the accountant chose to correct it.
- A claim that moves alone to a new creditor keeps its number, and leaves every other claim and its creditor as they were.
- It takes a yes to move a creditor's last claim to another creditor, if they've been paid or owe the company.
- A property only loses its last pledge once the accountant has chosen to keep or remove it, and it's removed just when that was the choice.

**Other changes.** These are all proved.

- Removing a claim or renaming a creditor leaves the other claims' and creditors' records, the property and the case's details as they were.
- No property is added or renamed to a name that another has.
- It takes a yes to remove a claim, undo a round, discard an unreadable case, or replace any case but the untouched sample. Answers are saved only after the interview's checks pass, with no question left to ask. This proof trusts Stet's page runtime. Telling the untouched sample, and that the yes was about this claim, round or case, are only tested.

**Keeping the accountant's work.** These are only tested.

- Every case that an earlier version saved still opens. An older version of the page refuses a newer case, and so never drops its rounds or what they left waiting.
- Nothing is saved over a case that couldn't be read, unless the accountant has discarded it. Until then, the page only offers to download or discard it.
- The page never shows an unsaved case without saying so.
- A trial fund, an unsaved interview and a round's preview never change the case or a letter.
- Moving a claim changes no other claim's answers, and leaves its old creditor's details as they were. Details that the accountant edits for a creditor who's already in the case still reach all that creditor's claims.
- A pledge's date only becomes blank when the accountant clears it.

## Other rules

### Ranking a claim

- A claim is ranked in these steps, which are proved:
  1. What's disputed is rejected, and so are the days after the filing, unless the claim is for work on the case.
  2. The pledges are taken earliest first. Each is secured for the least of the claim's unrejected part, the value left in its property, and its creditor's balance. That balance is all their unrejected claims, less their debt to the company and what their earlier pledges secured, and is never below zero.
  3. Of the rest, fines, insiders' claims and late claims are deferred, even wages, though work on the case after the filing keeps its priority if it's claimed late. Otherwise only the days in a window can have priority, the oldest debt draws first on a cap, and what's left is ordinary.
  4. The offset comes off the creditor's lowest class first, and off the oldest debt within a class.
- From the lowest, the classes are deferred, ordinary, taxes, deposits, wages and costs.
- The filing day counts as before the filing. A window of N days includes that day and the N before it. A claim that's received on the deadline is in time.
- A debt's age is that of its first day. In every order, the lower claim number wins a tie. Numbers aren't reused within a case.
- A pledge's date is optional, and blank means the debt's first day. It only sets the order, so it can be before the debt or after the filing.
- A dispute comes off all of a period's days evenly. Security settles the oldest days first, and so does an offset within one class. At the edge of a window or at the filing, an odd cent goes to the earlier side.
- Within a class, shares are rounded down, oldest debt first, and the fraction is carried to the next. So two equal claims can differ by a cent. Percentages are rounded down.
- A dispute is open until it's marked final. An estimate holds nothing back for either kind, so other estimates may fall if one is withdrawn.
- What a creditor still owes after an offset is in their letter, but isn't counted in the fund.
- Amounts are under a trillion dollars, and are typed without a dollar sign. No interest is added.

### Names, and changing a claim

- Names that match are one creditor, or one property. Case, spacing, periods, commas, apostrophes, quotation marks, dashes, invisible characters and the dot on a Turkish i are ignored. Accents and the order of words count. So "Anna Lee" and "Ann Alee" share a cap, unless you add a word to one, while "D. Ruiz" and "Dana Ruiz" don't. The interview suggests known names that share a word, and says whose name it matched.
- A creditor's address, insider status and debt to the company are shared by all their claims, and one letter covers them all. Typing another creditor's name brings up their details, and what had been answered comes back when the earlier name does.
- On a claim that's being changed, a name means one of these:
  - Another spelling of its creditor's name respells it on all their claims.
  - Another creditor's name moves just this claim to them. If it's the last claim of someone who has been paid or owes the company, saving asks first, and names both creditors and the sums. A yes drops that debt, and moving the claim back doesn't restore it.
  - An unknown name renames a creditor who has just this claim. If they have others, saving asks whether to correct the name on all of them, or to move this claim alone. A new creditor then gets only the details whose answers differ from the old one's.
- When a change would leave a property with no pledge, saving names it and its value, and asks whether to keep or remove it. Property that's kept, or whose claim is removed, adds all its value to the fund until it's removed on the Case screen.
- Canceling any of these questions saves nothing, and keeps the answers. The preview counts an unknown name as a correction, and a property as kept.
- A half-typed pledge date is pointed out, and stays in its field until it's finished or cleared. Meanwhile the claim can't be saved, and the preview uses the last whole date.

### Rounds of payments

- Rounds pay out the general fund, and "Money available" includes what they've paid. Secured parts are paid from sales, outside any round.
- A round's amount includes anything that earlier rounds held back. Its limit is proved to be the general fund as it would be with every open dispute withdrawn, less all that's been paid, and never below zero.
- A round reaches a line, which is a class and a rate in steps of 0.0001%. These steps are proved:
  1. A creditor's due is all their parts in higher classes, plus that rate of their parts in the line's class. Each claim's part is rounded down to the cent by itself.
  2. They're paid their due, less all that they've had on any claim. Nothing is taken back.
  3. Whatever more they'd be paid with every open dispute withdrawn is held for them, as the reserve. Each round works it out afresh.
  4. The line is the furthest whose payments and reserve, before rounding, fit in the amount. The remainder stays in hand.
- So a round that exactly finishes one class reaches the next class that needs money, at 0%, and one that finishes them all reaches deferred at 100%.
- It's proved that a round is refused for just these reasons: it's over the limit, it's dated before the filing or the last round, it pays nobody once the small payments wait, or it would pay in one class while someone who waits is left short in a higher one.
- That last refusal names whoever has the smallest such payment. A round can be dated in the future, and its preview then says so, by the device's clock and time zone.
- The least payment starts blank for each round, even when another tab or an undo changes the round's number. Blank or $0 means none. Only a round that has one shows it, how much is waiting, and a last column, "Waiting", on its schedule and in its CSV, even if nobody waits.
- A preview is withdrawn if its date, amount or least payment is edited, or if the case changes in any tab. It's proved that confirming records just what was worked out, and only if the case hasn't changed.
- Rounds are numbered from 1. Only the latest can be undone, and its number is then used again.
- A schedule lists everyone whom that round paid, held money for or left waiting, with their name, claim numbers and total as they were then.

### Whose a payment is

- Payments belong to the creditor, as does what a round held or left waiting for them. They follow a corrected name, and all go with a last claim to another creditor. Any other claim that moves takes just what came with it, even once it has come back to its first creditor. This is proved.
- Removing a claim changes nobody's total, and is refused just when it's a paid creditor's last. This is proved.
- Such a claim can be disputed in full instead. Someone who has only had money held, or has only waited, can be removed, and stays on the schedule.
- What's to come, or overpaid, is the difference between a creditor's estimate from the general fund and all that they've been paid. This is proved.
- While anyone is overpaid, the Payments screen names them, and every letter says that what's to come may depend on getting money back. No letter names them to others, or says that an overpayment has been made before its round's date.
- The screens and the limit count every recorded round. A letter counts as paid only those dated on or before its own day, gives each later payment as due on its date, and then says what's to come after that.
- A letter says what the latest round held or left waiting, and why, whatever that round's date. If a move has brought several waiting payments together, it gives each one.

### The saved case, and other tabs

- The browser keeps one case. While that's unsaved, every screen says so and offers its download, and closing or reloading the page asks first. The warning can't be dismissed, isn't printed, and goes once a save works. Each change tries to save the whole case again.
- An unsaved case is only in its own tab. If another tab saves meanwhile, neither writes over the other, so the first keeps its warning until it's reloaded or its case is replaced.
- A yes to removing a claim, undoing a round or replacing the case does nothing if another tab changed the case while the question was open. A question that saving a claim asks is withdrawn then.
- If another tab changes a claim, a property or the details that are being edited, the form takes the saved version. Moving a claim counts as changing it.
- If another tab changes only an open interview's creditor, the interview takes their new name and whichever details changed. It keeps its other answers, including a different name that's been typed. If that tab renames or removes the pledged property, the interview asks for the property again.
- A saved or opened case is checked as it's read. It's refused if a value is out of range, a claim has no creditor or names a missing property, a round shares more than its amount, a waiting payment is partly paid or isn't under the least payment, or a payment belongs to nobody.
- If an older case has two creditors whose names now match, they're joined as it's read. They keep the first name and address and the larger debt to the company, and are an insider if either was. The Claims screen lists how they were saved, until the accountant dismisses it. Two properties that match stay until one is renamed or removed.
- A case from before there were rounds opens with every dispute open.

## Limits

- Saving doesn't point out a near name, or a claim entered twice.
- An open interview saves into whichever case is open by then.
- Another tab doesn't know of an unsaved tab's rounds, and so could pay them again.
- A claim that moves without its creditor's payments can be paid again under its new creditor.
- A round can come before the deadline for claims, and its limit counts the surplus on unsold property.
- Rounding can leave a little of the fund that no round pays.
- The browser holds about 5 MB, which is some 18 rounds that each pay 2,000 creditors.
- A case that was saved before version 6 doesn't record what came with a claim. The page can only tell when a payment was for that claim alone, and the same round also lists the claim's present creditor under their present name. Any other payment stays when the claim moves again, as does one that an earlier move left behind. To put those right, undo the rounds or open an earlier download.
- The earliest builds of the page only warn of a case that they can't read, and move it to the storage key "case.unread" if they save.

## The code

| In site/src | What's there |
|-|-|
| rules/ | These are plain functions and their claims. For the ranking, read split, pledges, ranking, payout and estimate. For the rounds, read ledger, transfer, dues, proposal, standing and account. The slow model is in model.tests. |
| words/ | These write the explanations, the letter and a schedule's CSV. |
| interview/ | This has the interview's screen and its rules. Read answers, naming, follow_ups, saving and catching_up. |
| views/ | These are the other screens and the drawings. |
| desk.stet | This holds the open case, saves it, and asks before it's lost. |

The tests share the helpers in rules/fixtures.tests, interview/steps.tests, views/case_steps.tests and views/round_steps.tests. The example above is tested in example.tests.

The page uses Stet's look, icons, data table, tabs, combobox, dialogs, toasts and file button. It leaves out tooltips and menus, since every explanation and action has room on the page, and extra/undo, since removing a claim, undoing a round and replacing a case each ask first. Stet has no part for charts here, so the drawings are its own.
