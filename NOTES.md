# Notes

## Open questions
- The brief gives no ranking scheme. The page makes one up, in US dollars, and sets it out on its Scheme screen. It adds a deferred class below the ordinary one. Should it follow a real country's law?
- Which of a creditor's claims should an offset reduce? It takes the oldest, even one that's secured or has priority, where the creditor would do better to lose an ordinary one. With $5,000 each of wages, a loan and an offset, two days' change in the loan's date can take their payment from $5,000 to $500. The alternative is to reduce the lowest class first, or every claim in proportion.
- Which of two debts on one property comes first? It's the one that arose first, since the interview doesn't ask when each pledge was made.
- Should money be held back for a disputed part? None is, so if a dispute is later withdrawn, other creditors' estimates may fall.
- Should two names that differ only in spacing be one creditor? They are, so that "JP Hart" and "J. P. Hart" share a cap. So are "Anna Lee" and "Ann Alee". The interview says whose name it matched, and adding a word tells them apart. The same rule refuses a "Lathe 1.5 kW" beside a "Lathe 15 kW". The alternative is to ask whether a match is the same person.
- Should a saved claim be able to move to a new creditor? A new name renames all its creditor's claims, so two people who were taken for one can only be parted by removing a claim and ranking it again, under a new number.
- Should property that loses its last pledge stay in the fund? It does, and changing a claim's answers gives no warning. Pledging the forklift again as "Toyota forklift" counts it twice until the old entry is removed. The alternative is to ask.
- Should a form keep what's been typed when another tab saves the same claim, property or details? It takes the saved version without a notice, even in fields that the other tab didn't change. The alternative is to merge them, as is done for a creditor's details.

## Rules that must always hold
- A claim's ranked, offset and rejected parts add up to it, to the cent.
- A priority cap covers all of one creditor's claims in that class.
- A class gets nothing from the general fund until every higher class is paid in full.
- No offset or property is used beyond its amount, and no slice is paid more than it's owed.
- No creditor is paid while their offset is unused, and no pledged debt is unsecured while its property has value left.
- The money and property all go to creditors or are left over, and each class shares in proportion.
- Removing a claim or renaming a creditor leaves the other claims' and creditors' records as they were.
- No change gives two properties the same name.
- Nothing is saved over a case that couldn't be read, unless the accountant has discarded it.
- The slider's trial fund and an unsaved interview never change the case or a letter.

## Other rules
- The filing day counts as before the filing. A window of N days includes that day and the N before it. A claim that's received on the deadline is in time.
- A debt's age is that of its first day, and the lower claim number wins a tie. Numbers aren't reused within a case.
- When a period's debt doesn't divide evenly at the edge of a window or at the filing, the odd cent goes to the earlier side.
- A dispute comes off all of a period's days evenly. An offset and security settle its oldest days first.
- A deferred claim keeps its offset and security. The rest of an insider's claim is all deferred, even wages.
- Within a class, shares are rounded down, oldest debt first, and the fraction is carried to the next. So two equal claims can differ by a cent. Percentages are rounded down.
- What a creditor still owes after an offset is in their letter, but isn't counted in the fund.
- A property can't be added or saved under a name that matches another's, by the same rule as creditors' names. Two that already match in an older case stay until one is renamed or removed.
- Property stays in the case when nothing is secured on it, and all its value joins the fund until it's removed on the Case screen.
- A creditor's address, insider status and debt to the company are shared by all their claims. One letter covers them all.
- When a claim is changed, a new name renames its creditor everywhere, and another creditor's name moves just that claim to them.
- Typing another creditor's name brings up their details. What had been answered comes back when the earlier name does.
- If an older saved case has two creditors whose names now match, they're joined as it's read. They keep the first name and address and the larger debt to the company, and are an insider if either was. The Claims screen lists how they were saved, until the accountant dismisses it.
- Amounts are under a trillion dollars, and are typed without a dollar sign. No interest is added.
- The browser keeps one case. Replacing it asks first, unless it's the untouched sample.
- While the saved case can't be read, the page only offers to download it or, after asking, discard it.
- A yes to removing a claim or replacing the case does nothing if another tab changed the case while the question was open.
- If another tab changes a claim, a property or the details that are being edited, the form takes the saved version.
- If another tab changes an open interview's creditor, the interview takes their new name and whichever details changed. If it renames the pledged property, the interview asks for the property again.
