# Notes

## Rules that must always hold
1. A year's credits add up to that year's surplus, to the cent, whoever holds them and however much has been paid.
2. An estate that took early payment gets nothing more from those years.
3. Nobody gets a check, even a replacement, while they have unpaid bills, and no more is offset than they owe.
4. Every cent that leaves a year's credits is in exactly one place, apart from an estate's discount: payable, offset, in a check that isn't void, or remitted. Nobody is paid twice.
5. Early payment never pays more than the credits' face value.
6. An event that is refused changes nothing.
7. No row that is entered late or corrected changes what an estate was paid early, unless the office changes that payment's own row.
8. No check or unclaimed money is listed for a day before a check (void or not), a reissue, an unpaid bill or a remittance that's on file.
9. One day's divorce divides an account only once for that spouse.
10. A void returns exactly one recorded check's amount, and no check is voided twice.
11. No cent is remitted before it has waited the full time, or from an account with an address or unpaid bills.
12. A reissue changes nobody's totals in the accounts report.
13. Of a check and its replacements, at most one stands at any time.
14. A new number never costs a member their address.
15. With nothing else in between, allocating the newest year just after a divorce leaves everyone the same credits and bills as allocating it just before. The one exception is that a bill is met once, and an offset is never undone. So if this divorce meets a bill from before an earlier divorce, out of credits or money gained since, the year doesn't meet it again. Say that Cy owes 100.00, gives Di 50%, inherits 120.00 and divorces again. Of Cy's 300.00 for the year, Di gets 100.00 if it's allocated before the second divorce, and 150.00 if after.
16. A blank row changes no report.

## Other rules

### Allocation and repayment
- Years are calendar years. A year is allocated on or after its last day, and only if someone was billed in it.
- Neither a surplus nor billing can be negative. The office has to net a loss against a later surplus.
- Billing for an unknown member, or of more than the limit, is refused when its year is allocated. The message names that member's first row for the year in billing.csv.
- Spare cents go to the largest remainders. A tie goes to the member whose number on the day of the allocation sorts first as text, to the successor who is listed first, or in a divorce to the member.
- A repayment has to raise the year's percent. The last one makes up what the earlier ones rounded down.

### Early payment
- The discount compounds yearly, over calendar years, and credits that are already due aren't discounted. Each year's payment is rounded to the nearest cent, with half a cent going to the estate.
- An early payment fixes only its total. Late rows that leave its `amount` the same are accepted, and count as coming before it, even if they make other money payable to the estate from a year that it settled. If the estate has no offer, the message says why, whatever the amount is.
- An estate can take early payment again, of a year that is allocated afterward.
- Only the discounted payment is offset against an estate's bills, and the rest stays owed, even if a transfer would have cleared it. The offers report shows that offset, and is refused if an estate holds credits and the board has set no terms.

### Moves, divorces and transfers
- An estate or a closed account can have a move too.
- An old member number goes on naming its account. Anything under a move's `to` counts as a new number, even one that the account has or had, so the row needs the address. If the number is someone else's, the message says that instead.
- A closed account can't give or receive credits, and an estate can't be the member in a divorce. An estate that took early payment can't be named as a spouse or a successor, so the office has to name its heirs instead.
- Only the part of a divorce's year that came before it is divided, by days, even if all of its billing came before. The day of the divorce doesn't count, even on December 31 of a year that is already allocated.
- Money that is waiting for a check is divided along with the credits, and in full, even if it was repaid from the year of the divorce.
- Two spouses may each divide their own account on one day, in the order of their rows, so the second divides what the first gave too.
- A year that is allocated after divorces or transfers follows them in the order that they happened. A closed account's later billing goes to its successors, whatever the year.

### Bills
- Bills are offset as soon as there is money to meet them. A payment of more than is still owed is refused, as is paying a bill that was already offset. That row stops every report from its day on, so the office takes it out and refunds the money through billing.
- Before credits pass on, the giver's unpaid bills come out of them at face value, oldest year first, even in a 0% divorce. What they don't cover stays with the account, and a successor can be paid while it's open. The same happens to a year that is allocated afterward:
  - After a transfer, it meets all that the closed account owes.
  - After a divorce, the divorce's year or an earlier one meets what is still owed of the bills from before the divorce's row, even if that's on January 1. For this, payments and offsets count against the oldest bills first. Nothing is taken out of a later year, and a later bill, even of the same day, is offset only against the member's part.

### Checks, voids and reissues
- A check to an estate is made out to "Estate of" the member. There is no minimum check. A recorded check may be for less than is payable, and the rest stays due.
- A void or a reissue cancels a whole check. If that's in checks.csv, the row has to be dated after it. A replacement counts as recorded at its row, so a later row of that day can cancel it. Of the checks with its date and amount, it comes after earlier rows' replacements, and before those in checks.csv.
- The bills that stop a reissue are those that are open at its row. If there is no such check, the message says that, even on a closed account or one with bills.
- A void's money meets the bills that are open that day, but restores no credits that were taken for bills in the meantime, and a divorce since the check doesn't divide it. From a closed account it follows the transfers in order, and what reaches a closed successor by several routes is added up before it meets their bills and is divided. Even a cent for a successor that took early payment stops the void, though it would only meet their bills or pass through, but a share of 0.00 doesn't. Such an estate can void its own checks.

### Unclaimed money and later rows
- A death or a move changes no money's date, and the wait doesn't depend on how long the address has been blank.
- A new dormancy applies from its own day on. A remittance of 0.00 is accepted for any member, and a later move doesn't stop one.
- A later check, reissue, unpaid bill or remittance stops a list even if it's for 0.00, and no other later row does, not even a void. If several things are wrong, the message is about the first of these: a later reissue, if history.csv can be read; a row of checks.csv that can't be read; a later check; any other bad row; a later bill; a later remittance.

### The files and reports
- A member's number and name can't be blank, even if no check is due to them. In the office's files, a number can't begin or end with a line break.
- A kind of row needs a column for every cell that it can use, even a blank one. A value under a column that only other kinds use is refused, so an office that keeps its own notes under a heading such as `wait` or `check_date` renames it.
- Rows dated after the day of a report have to be well formed, but aren't applied.
- A thousands comma is looked for only in the amount that its file uses, and spaces around it don't hide it. If the comma gives the row too many cells, the message says that instead.
- If remitted.csv is there, it's read and needs its header, even if the board has set no dormancy.
- An amount, a member's billing for a year and a member's debt can each be up to a trillion dollars. A percent or a rate has at most two decimal places, and a cycle is at most 100 years.
- In a report, only a cell that would run as a formula is escaped, so Excel can garble accented names.
