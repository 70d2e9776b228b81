# Notes

## Open questions
- **Should an early payment fix more than its total?** Only the `amount` is compared, so late rows that leave it the same are accepted, even if they make other money payable to the estate from a year that it settled. Examples are a backdated repayment that is entered together with extra billing, and a backdated inheritance from another estate that was paid early and hasn't had its check. They count as coming before the early payment. To refuse them, its row would have to give more than the amount.

## Rules that must always hold
1. A year's credits add up to that year's surplus, to the cent, whoever holds them and however much has been paid.
2. An estate that took early payment gets nothing more from those years.
3. Nobody gets a check while they have unpaid bills, and no more is offset than they owe.
4. Every cent that leaves a year's credits is owed to someone, was offset or was sent, apart from an estate's discount. Nobody is paid twice.
5. Early payment never pays more than the credits' face value.
6. An event that is refused changes nothing.
7. No row that is entered late or corrected changes what an estate was paid early, unless the office changes that payment's own row.
8. No check is listed for a day before an unpaid bill that's on file.
9. One day's divorce divides an account only once for that spouse.

## Other rules
- Years are calendar years. A year is allocated once, on or after its last day, and only if someone was billed in it. Billing for a year that the board hasn't allocated is ignored, so under a mistyped year the other members get that share.
- Losses are refused: neither a surplus nor billing can be negative. The office has to net a loss against a later surplus.
- Billing for an unknown member, or of more than the limit, is refused when its year is allocated. The message names that member's first row for the year in billing.csv.
- Spare cents go to the largest remainders. A tie goes to the member whose number on the day of the allocation sorts first as text, to the successor who is listed first, or in a divorce to the member.
- A part repayment is rounded down for each holder, and the last repayment makes that up. A repayment has to raise the year's percent.
- An early payment's discount compounds yearly, from the year in which each year's credits would have been repaid. The cooperative keeps the difference.
- An early payment is rounded to the nearest cent for each year, with half a cent going to the estate. The wait is counted in calendar years, and credits that are already due aren't discounted.
- A year that is allocated after an early payment isn't one of "those years". The estate is credited with it, and can take early payment again.
- An estate that took early payment can't inherit. The office has to name that estate's own heirs instead.
- The year of a divorce goes by days. Only the part of that year before the divorce is divided, even if all of its billing came before.
- A divorce that is repeated on another day is accepted. Two spouses may each divide their own account on one day, in the order of their rows, so the second divides what the first gave too.
- A year that is allocated after a divorce or a transfer follows them, in the order that they happened. A closed account's later billing goes to its successors, whatever the year.
- Money that is waiting for a check is divided along with the credits.
- Unpaid bills come out of credits before they pass on, at face value and oldest year first, even in a 0% divorce. Early payment offsets only the discounted amount, so it can leave a debt that a transfer would have cleared.
- A bill never follows credits that have been passed on. One that they didn't cover, or that is dated afterward, stays with the account, and a successor can be paid while it's open. On a closed account it is taken out of later allocations. After a divorce it is offset only against the member's part.
- Bills are offset as soon as there is money to meet them. A bill payment of more than is still owed is refused, as is paying a bill that was already offset. That row stops every report from its day on, so the office takes it out and refunds the money through billing.
- A move doesn't change an account's status, so an estate or a closed account can have one too.
- An old member number goes on naming its account, and can't be given to anyone else.
- A closed account can't give or receive credits, and an estate can't be the member in a divorce.
- A member's number and name can't be blank, even if no check is due to them. In the office's files, a number can't begin or end with a line break.
- A file needs a column for every cell that its kinds of row can use, even a blank one.
- When an early payment is refused for its `amount`, reports for earlier days still work. If the estate has no offer, the message says why, whatever the amount is.
- A check to an estate is made out to "Estate of" the member. There is no minimum check. A recorded check may be for less than is payable, and the rest stays due. To void one, delete its row.
- The checks report is refused for a day before the last recorded check, since it could list that check again. Apart from checks and unpaid bills, even of 0.00, no later row stops it. The offers report is refused if an estate holds credits and the board has set no terms.
- The offers report offsets an estate's bills against its payment, up to the whole payment. The rest stays owed.
- Reports aren't guarded against Excel, which would turn member 007 into 7 and garble accented names. Only a cell that would run as a formula is escaped.
- Rows dated after the day of a report have to be well formed, but aren't applied. A value in a cell that its kind of row doesn't use is refused.
- An amount, a member's billing for a year and a member's debt can each be up to a trillion dollars. A percent or a rate has at most two decimal places, and a cycle is at most 100 years.
