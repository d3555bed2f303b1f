# Where This Claim Ranks

When a company fails, a case accountant has to decide where each creditor stands in line. This page asks six questions about a claim, splits it into secured, priority and ordinary parts, estimates what each will be paid, and drafts the letter that explains why.

It runs in the browser with no server, and the case stays on your device. Its ranking scheme is a sample, and is the law of no country. It's written in Stet, whose pages are experimental, and has only been tried in Chromium.

## Using it

    stet run --watch    # serves it at http://127.0.0.1:8080, with Node 22.15 or later

It opens on a made-up case with 13 claims.

- **Interview** ranks a new claim. The claim flows into its places in line as you answer.
- **Claims** shows where the money runs out. Drag the marker to try another fund. Open a claim to see the reason for each slice, change its answers, or print, copy or download its letter.
- **Case** has the dates, money, pledged property, caps and windows. Start your own case there, or download and open one as a file.
- **Scheme** sets out the ranking rules.

`stet release` writes the site to site/dist. Serve it at the top of a site, with index.html for any path that isn't a file.

## The rules that it keeps

These are proved for every case, of the code in site/src/rules. The proofs cover calls that return, and don't rule out a panic.

1. **The parts add up.** Every claim is ranked once, and its ranked, offset and rejected slices add up to it, to the cent.
2. **Caps are per creditor.** A creditor's priority wages, across all their claims, are never more than the cap, and nor are their priority deposits. Nothing is marked as over a cap unless they've had the whole of it.
3. **Higher classes come first.** No claim gets anything from the general fund in one class while any claim is short in a higher one.
4. **Nothing is used twice.** A creditor's offsets never total more than they owed, and a property never secures more than it's worth.
5. **No cent of the general fund is made or lost.** It's all paid or left over, none is left over while a class is short, and no slice is paid more than its amount.

These are only tested:

- **Which class a cent belongs in,** by its kind, its dates, a late or insider's claim and the order of claims, and how large the general fund is. Generated cases are compared with a slow model that places one cent at a time. A few narrower facts about these are proved, in split.stet.
- **That a class shares in proportion.** The function that divides is proved to come within a cent of each exact share, but its use for each class is only tested.
- **Which names are the same creditor.** Case, spacing, periods, commas, apostrophes, quotation marks, dashes and invisible characters are ignored. "D. Ruiz" and "Dana Ruiz" are two creditors with two caps, so the interview suggests known names.
- **All that the page shows and does:** the interview, the figures, the drawings, the letter's words, saving, and two tabs at once. Page tests read these back and compare them with sums done by hand.

To check it all, run `stet prove --thorough` and then `stet test --thorough --scripts`. Some tests need Chromium.

## The code

| In site/src | What's there |
|-|-|
| rules/ | Plain functions and their claims. Read split, ranking, payout and estimate, in that order |
| words/ | The explanations and the letter |
| interview/ | The answers, their problems, and the interview's screen |
| views/ | The other screens and the drawings |
| desk.stet | The open case, and its saving |

It uses Stet's look, icons, data table, tabs, combobox, dialogs, toasts and file button. It leaves out tooltips and menus, since every explanation and action has room on the page, and extra/undo, since removing a claim or replacing a case asks first. Stet has no part for charts here, so the drawings are its own.
