# Where This Claim Ranks

When a company fails, a case accountant has to decide where each creditor stands in line. This page asks six questions about a claim, splits it into secured, priority and ordinary parts, estimates what each will be paid, and drafts the letter that explains why. It then works out the real payments in rounds, with a reserve for open disputes.

It runs in the browser with no server, and the case stays on your device. Its ranking scheme is a sample, and is the law of no country. It's written in Stet, whose pages are experimental, and has only been tried in Chromium.

## Using it

    stet run --watch    # serves it at http://127.0.0.1:8080, with Node 22.15 or later

It opens on a made-up case with 13 claims.

- **Interview** ranks a new claim. The claim flows into its places in line as you answer.
- **Claims** shows where the money runs out. Drag the marker to try another fund. Open a claim to see the reason for each slice, change its answers, or print, copy or download its letter.
- **Payments** previews and records a round, which can put off very small payments, and shows what each creditor has had and has to come. Open a round to print or download its schedule.
- **Case** has the dates, money, pledged property, caps and windows. Start your own case there, or download and open one as a file.
- **Scheme** sets out the rules for ranking and for rounds.

`stet release` writes the site to site/dist. Serve it at the top of a site, with index.html for any path that isn't a file.

## Rules that must always hold

- A claim's ranked, offset and rejected parts add up to it, to the cent.
- A priority cap covers all of one creditor's claims in that class.
- A class gets nothing from the general fund until every higher class is paid in full.
- No offset or property is used beyond its amount, and no slice is paid more than it's owed.
- No creditor is paid while their offset is unused, and no pledged debt is unsecured while its property has value left.
- No offset comes off a part while the same creditor has a part left in a lower class. Secured parts count as highest.
- No pledge is secured while an earlier one on that property has a part waiting in line.
- The money and property all go to creditors or are left over, and each class shares in proportion.
- Removing a claim or renaming a creditor leaves the other claims' and creditors' records as they were.
- Moving a claim changes no other claim's answers. Details that the accountant edits for a creditor who's already in the case still reach all that creditor's claims.
- Moving a claim and moving it straight back leaves every creditor's total paid as it was.
- A pledge's date only becomes blank when the accountant clears it.
- No change gives two properties the same name, and changing a claim never leaves a property with no pledge unasked.
- Every case that an earlier version saved still opens.
- Nothing is saved over a case that couldn't be read, unless the accountant has discarded it.
- The page never shows an unsaved case without saying so.
- The slider's trial fund, an unsaved interview and a round's preview never change the case or a letter.
- A round's payments, reserve and remainder add up to its amount, and no payment takes a creditor beyond their estimate from the general fund.
- A round pays nothing in a class until every higher class is paid, and reserved for, in full.
- Only a payment under the round's least payment waits, and it waits whole.
- A least payment never makes anyone's payment in that round larger.
- Money that waits is never counted as paid.
- Only undoing a round, or replacing the whole case, alters a recorded round or the total paid.
- An older version of the page never drops a case's rounds, or what they left waiting.

## Other rules

- The filing day counts as before the filing. A window of N days includes that day and the N before it. A claim that's received on the deadline is in time.
- After rejections, a case is ranked in three steps:
  1. All the pledges are taken in order, earliest first, and the lower claim number wins a tie. Each is secured for the least of the claim's unrejected part, the value left in its property, and its creditor's balance. That's all their unrejected claims, less their whole debt to the company and what their earlier pledges secured, and is never below zero.
  2. The rest of each claim goes in its classes. The oldest debt draws first on a cap.
  3. The offset comes off the creditor's parts in this order: deferred, ordinary, taxes, deposits, wages, costs. Within a class, the oldest debt goes first.
- A pledge's date is optional, and blank means the debt's first day. It only sets the order, so it can be before the debt or after the filing. A half-typed one is pointed out, and stays in its field until it's finished or cleared. Meanwhile the claim can't be saved, and the preview uses the last whole date.
- A debt's age is that of its first day, and the lower claim number wins a tie. Numbers aren't reused within a case.
- When a period's debt doesn't divide evenly at the edge of a window or at the filing, the odd cent goes to the earlier side.
- An estimate holds nothing back for a dispute, so other estimates may fall if one is withdrawn. Only a round does.
- A dispute comes off all of a period's days evenly. Security settles its oldest days first, and so does an offset within one class.
- A deferred claim keeps its offset and security. The rest of an insider's claim is all deferred, even wages.
- Within a class, shares are rounded down, oldest debt first, and the fraction is carried to the next. So two equal claims can differ by a cent. Percentages are rounded down.
- What a creditor still owes after an offset is in their letter, but isn't counted in the fund.
- A property can't be added or saved under a name that matches another's, by the same rule as creditors' names. Two that already match in an older case stay until one is renamed or removed.
- When changing a claim would leave a property with no pledge, saving names it and its value, and asks whether to keep it in the fund or remove it from the case. Canceling saves nothing, and keeps the answers. The preview counts it as kept.
- Property that's kept, or whose claim is removed, adds all its value to the fund until it's removed on the Case screen.
- Names that match are one creditor, so "JP Hart" and "J. P. Hart" share a cap, and so do "Anna Lee" and "Ann Alee". The interview says whose name it matched. To tell two people apart, add a word to one name, as in "Ann Alee (driver)".
- A creditor's address, insider status and debt to the company are shared by all their claims. One letter covers them all.
- When a claim is changed, another creditor's name moves just that claim to them, and another spelling of its own creditor's name respells it everywhere.
- A name that the case doesn't know renames a creditor who has just that claim. If they have others, saving asks whether to correct the name on all of them, or move this claim alone to a new creditor. Canceling saves nothing, and keeps the answers. The preview counts it as a correction.
- Before a creditor's last claim goes to another creditor, saving asks if they've been paid or owe the company, and names both creditors and the sums. Canceling saves nothing, and keeps the answers. Money that's only held or waiting moves unasked. A yes drops their debt to the company, and moving the claim back doesn't restore it.
- A claim that moves alone keeps its number, and its old creditor stays as they were. The new one gets an address, insider status or debt to the company only where the interview's answer differs from the old creditor's.
- Typing another creditor's name brings up their details. What had been answered comes back when the earlier name does.
- If an older saved case has two creditors whose names now match, they're joined as it's read. They keep the first name and address and the larger debt to the company, and are an insider if either was. The Claims screen lists how they were saved, until the accountant dismisses it.
- Amounts are under a trillion dollars, and are typed without a dollar sign. No interest is added.
- The browser keeps one case. Replacing it asks first, unless it's the untouched sample.
- While the case is unsaved, every screen says so and offers its download, and closing or reloading the page asks first. The warning can't be dismissed, isn't printed, and goes once a save works. Each change tries to save the whole case again.
- An unsaved case is only in its own tab. If another tab saves meanwhile, neither writes over the other, so the first keeps its warning until it's reloaded or its case is replaced.
- While the saved case can't be read, the page only offers to download it or, after asking, discard it.
- A yes to removing a claim, undoing a round or replacing the case does nothing if another tab changed the case while the question was open. A question that saving a claim asks is withdrawn then.
- If another tab changes a claim, a property or the details that are being edited, the form takes the saved version. Moving a claim counts as changing it, and renaming its creditor doesn't.
- If another tab changes an open interview's creditor, the interview takes their new name and whichever details changed, and keeps its other answers. If a different name has been typed in it, that stays too. If it renames the pledged property, the interview asks for the property again.

## Rounds of payments

- Rounds pay out the general fund. Secured parts are paid from sales, outside any round. "Money available" includes what's been paid out.
- A dispute is open until it's marked final. That changes no estimate.
- A round has a date and an amount, which includes anything that earlier rounds held back. Its limit is the general fund as it would be with every open dispute withdrawn, less all that's been paid, and never below zero.
- A round reaches a line, which is a class and a rate in steps of 0.0001%.
  1. A creditor's due is all their parts in higher classes, plus that rate of their parts in the line's class. Each claim's part is rounded down to the cent by itself.
  2. They're paid their due, less all that they've had on any claim. Nothing is taken back.
  3. Whatever more they'd be paid with every open dispute withdrawn is held for them, as the reserve. Each round works it out afresh.
  4. The line is the furthest whose payments and reserve, before rounding, fit in the amount. The remainder stays in hand.
- So a round that exactly finishes one class reaches the next class that needs money, at 0%, and one that finishes them all reaches deferred at 100%.
- A round is refused if it's over the limit, pays nobody, or is dated before the filing or the last round. It can be on either of those days, or in the future. A preview says when its date is after today, by the device's clock and time zone.
- A letter counts as paid only the rounds dated on or before its own day. It gives each later payment as due on its date, and then what's to come after that. What it says was held or is waiting is from the latest round, whatever its date. The screens' totals and the limit count every recorded round.
- Confirming records just what was previewed. A preview is withdrawn if its date, amount or least payment is edited, or the case changes in any tab.
- Rounds are numbered from 1. Only the latest can be undone, after asking, and its number is then used again.
- A schedule lists everyone whom that round paid, held money for or left waiting, with their name, claim numbers and total as they were then.
- Payments belong to the creditor. They follow a corrected name, stay when one of several claims is moved or removed, and go with the last claim to another creditor. So does what a round held or left waiting for them.
- The one exception to their staying is that whatever came to a creditor with a claim leaves with it if it moves again. That holds even once it has come back to its first creditor. It stays if that claim is removed.
- A paid creditor's last claim can't be removed, but it can be disputed in full. Someone who has only had money held, or only waited, can be removed, and stays on the schedule.
- A creditor is overpaid by whatever they've had beyond their estimate from the general fund. While anyone is, the Payments screen names them, and every letter says that what's to come may depend on getting money back. No letter names them to others, or says that an overpayment has been made before its round's date.
- A case is saved in a form that older versions of the page refuse to read, whether or not it has rounds. Cases from before there were rounds open with none, and with every dispute open.
- The browser holds about 5 MB, which is some 18 rounds that each pay 2,000 creditors.

### The least payment

- A round can have a least payment. Blank or $0 means none, as in every round from before there was one, and then the schedule and CSV don't mention waiting.
- The field starts blank for each round, even when it's another tab or an undo that changes the round's number.
- The limit, the line, and each payment and reserve are worked out as without it. Then a creditor's whole payment, across all their claims, waits if it's under the least payment. One that equals it is paid.
- Money that waits stays in hand as part of the remainder, and is still to come for its creditor. Nobody else shares it, and a later round works their payment out afresh.
- A round is refused if every payment would wait.
- It's also refused if it would pay in one class while someone who waits is left short in a higher one, since higher classes must always be paid, and reserved for, in full first. So a small wage can wait while other wages are paid, but not while an ordinary debt is. The refusal names whoever has the smallest such payment.
- A round with a least payment shows it, how much of the remainder is waiting, and a last column, "Waiting", even if nobody waits. The CSV has that column too.
- A letter says what the latest round left waiting, and why, in place of saying that nothing was held. If a moved claim has brought several waiting payments together, it gives each, since their sum may not be under the least payment.

## Limits

- Saving doesn't point out a near name, or a claim entered twice.
- Another tab doesn't know of an unsaved tab's rounds, and so could pay them again.
- An open interview saves into whichever case is open by then.
- A round can come before the deadline for claims, and its limit counts the surplus on unsold property.
- Rounding can leave a little of the fund that no round pays.
- A case that was saved before version 6 doesn't record what came with a claim. The page can only tell when a payment was for that claim alone, and the same round also lists the claim's present creditor, under their present name. Otherwise the payment stays when the claim moves again. A payment that an earlier move left behind stays too. To put those right, undo the rounds or open an earlier download.

## What's proved and what's tested

These are proved for every case, though the proofs don't rule out a panic. They're about the case that's open in the page. That the browser has saved it, or else that the page says so, is only tested.

**Ranking a claim**

1. **The parts add up.** Every claim is ranked once, and its ranked, offset and rejected slices add up to it, to the cent.
2. **Caps are per creditor.** A creditor's priority wages, across all their claims, are never more than the cap, and nor are their priority deposits. Nothing is marked as over a cap unless they've had the whole of it. The oldest debt draws first on a cap.
3. **Offsets and property are used fully, and only once.** A creditor's offsets never total more than they owed, and they have nothing to be paid while any of that debt is left. A property never secures more than it's worth, and no debt on it is unsecured while it has value left.
4. **The earliest pledge draws first.** Each is secured for the least of its claim's unrejected part, the value that earlier pledges left, and its creditor's balance. No pledge is secured while an earlier one on that property has a part waiting in line.
5. **An offset takes the lowest class first,** and the oldest debt within a class. It only costs a creditor security if they have nothing left in line.
6. **The dates divide a claim to the cent.** What's disputed is rejected. So are the days after the filing, unless the claim is for work on the case. Nothing else is. Only the days in a window can have priority.
7. **Fines, insiders' claims and late claims are deferred,** apart from any security or offset, even if they're for wages in the window. The exception is work on the case after the filing, which keeps its priority though it's claimed late. On every other claim, what has no security, offset or priority is ordinary.

**Estimates.** These four are about estimated payments, and not about what a round pays.

8. **Higher classes come first.** No claim gets anything from the general fund in one class while any claim is short in a higher one. Each class gets all that those above it leave, up to what it's owed.
9. **No cent is made or lost.** The general fund is the money available, plus what each property's debts leave of its value. The estimates and what's left over add up to all the money and property. No slice gets more than its amount.
10. **A class shares in proportion.** Each claim's estimate in a class is less than a cent from its exact share.
11. **The figures agree.** A claim's estimate is the sum of its slices', and a class's figures are the sums of its claims'. The slider shares its trial fund among the same ranked claims, and keeps rules 8 and 10.

**Changing the case**

12. **A change leaves the rest alone.**
    - Removing a claim keeps the other claims, their creditors, the property and the case's details.
    - Renaming a creditor changes no other creditor, and nothing in a claim but whose name it's under.
    - Saving an interview can only change two creditors: the one whom it names, and the one who had the claim before. Their other claims stay as they were, and only take a new name if the accountant chose to correct it.
    - A claim that moves alone to a new creditor keeps its number, and leaves every other claim and its creditor as they were.
    - It takes a yes to move a creditor's last claim to another creditor, if they've been paid or owe the company.
    - An interview only takes away a property's last pledge once the accountant has chosen to keep or remove the property. It's removed just when that was the choice.
13. **No property is added or renamed to a name that another has.** A file or an older saved case can still hold two that match.
14. **The page asks first.** It takes a yes in a dialog to remove a claim, undo a round, discard an unreadable case, or replace any case but the untouched sample. Answers are saved only after the interview's checks pass, with no question left to ask. This trusts Stet's page runtime. Telling the untouched sample, and that the yes was about this claim or round and this case, are only tested.

**Rounds.** Here, what a creditor has been paid means the payments that the case now counts as theirs. After a claim has moved, that may not be what they really received. So someone can still be paid again for a claim that left its payments behind, as one of several does.

15. **A round follows the steps under "Rounds of payments".** Each creditor has just the payment and reserve that the line gives them. The line fits in the amount, and no further one does. The payments, reserve and remainder add up to the amount.
16. **A round is refused for just these reasons:** it's over the limit, it pays nobody once the small payments wait, their waiting would break rule 18, or it's dated before the filing or the last round. Confirming records it just when the case hasn't changed since it was worked out.
17. **No payment takes a creditor beyond their estimate from the general fund,** as it stands when the round is worked out. A later change to the case can still leave them overpaid.
18. **A round keeps the order of the classes.** It pays nothing in a class unless every creditor has had, in all, as much as their parts in higher classes. The reserve covers whatever more they'd have in those with the open disputes withdrawn. With a least payment, this is checked for every round, and one that would break it is refused.
19. **The record stays.** Only undoing a round, or replacing the whole case, alters a recorded round or lowers the total paid. Every cent that's been paid belongs to a creditor who has a claim. A creditor's total follows their new name, and all goes to another creditor when their last claim does. Any other claim that moves takes just what came with it, whether paid, held or waiting. Moving a claim and moving it straight back leaves every total as it was. Removing a claim changes nobody's total, and is refused just when it's a paid creditor's last.
20. **What's to come, or overpaid,** is the difference between a creditor's estimate from the general fund and all that they've been paid.
21. **A least payment only delays.** A payment waits just if it's under the least payment, and it waits whole. It stays in the remainder, and isn't counted as paid. The line, the reserves and the other payments are the same as with no least payment.

The proofs stop at these, which are only tested:

- **Which names are the same creditor, or the same property.** Case, spacing, periods, commas, apostrophes, quotation marks, dashes and invisible characters are ignored. Accents and the order of words count, but the dot on a Turkish i doesn't. "D. Ruiz" and "Dana Ruiz" are two creditors with two caps, so the interview suggests known names that share a word. Tests try generated spellings, every letter in both cases, and names that have to stay apart.
- **The tables that the proofs share with the code:** the order of the classes, for payments and for offsets, which class each kind of debt can reach, and which place each part is listed under. Generated cases are compared with a slow model that places one cent at a time, odd cents included.
- **The letter and the reasons.** In generated cases that have no rounds, every amount and percentage, and the claims' dates, are read back and compared with that model. That also tests which claim in a class gets an odd cent. The other words are tested on examples.
- **The words and files of a round:** the names, claim numbers and running totals on a schedule, its CSV and printout, which reason a refusal gives and whom it names, and the payments and waiting sums in a letter. Which of those a letter gives as paid or as due is tested on generated dates. Also only tested are the interview's part in moving payments, a preview's note on a future date, and that the least payment's field starts blank and withdraws a preview. These are tested on examples, including the tickets' cases. A round's figures are also compared with the slow model, in generated runs of three rounds. Generated runs of moves, corrections, removals and rounds follow each sum through the interview's saves.
- **That an older page leaves rounds alone.** Tests check that a case is saved as version 6, and that a page holds still on a version that it doesn't know. The last build was also tried by hand. Builds from before that hold was added only warn, and move the case to the storage key "case.unread" if they save.
- **Reading a case that an earlier version saved.** The step that joins names that now match is proved to keep every claim, to list each creditor whom it changes, and never to panic. The steps to versions 4, 5 and 6 are proved to keep the claims, and never to panic. Those to 5 and 6 are proved to keep the rounds and each creditor's total too. Reading the file, the step from version 1 to 2, which payments came with a claim, the joined details and the notice are tested on examples, with a file from each version.
- **The rest of what the page shows and does:** the interview's checks, turning answers into a claim, which details a new creditor gets in a move, that a move to a known creditor leaves the old one's details, the names and sums in a question, that it isn't asked needlessly, that each of its buttons gives its choice, which figure goes where, the drawings, saving and the warning while the case is unsaved, a half-typed date for a pledge, keeping answers while a name is retyped or corrected in another tab, holding the page while a saved case can't be read, and two tabs at once. That includes the rule that a trial fund and a preview save nothing. Page tests read these back and compare them with sums done by hand.

These are checked at run time:

- A saved or opened case is refused if a value is out of range, a claim has no creditor or names a missing property, a round shares more than its amount, a waiting payment is partly paid or isn't under the least payment, or a payment belongs to nobody.
- A sum or an index that isn't proved safe is checked, and panics rather than give a wrong figure.

To check it all, run `stet prove --thorough` and then `stet test --thorough --scripts`. Some tests need Chromium.

## The code

| In site/src | What's there |
|-|-|
| rules/ | Plain functions and their claims. Read split, pledges, ranking, payout and estimate, in that order, and then ledger, dues, proposal and standing for the rounds. The slow model is in model.tests |
| words/ | The explanations, the letter and a schedule's CSV |
| interview/ | The answers, their problems, the interview's screen, and the questions that saving asks |
| views/ | The other screens and the drawings |
| desk.stet | The open case, its saving, and asking before it's lost |

It uses Stet's look, icons, data table, tabs, combobox, dialogs, toasts and file button. It leaves out tooltips and menus, since every explanation and action has room on the page, and extra/undo, since removing a claim or replacing a case asks first, and undoing a round is a saved change that asks too. Stet has no part for charts here, so the drawings are its own.
