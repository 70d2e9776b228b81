# Notes

## Open questions
SPEC.md is a short brief. These are the answers that the program goes by until the owner gives others.

- **How is the early payment discounted?** The board sets a yearly rate and the age at which it expects to repay credits. Each year's credits are discounted, with yearly compounding, from the year in which they would have been repaid. The cooperative keeps the difference.
- **What happens to unpaid bills when credits change hands?** They are first taken out of the credits, at face value and oldest year first, and only the rest is passed on. No successor pays another's bill out of their own credits. This is kinder to an estate in debt than early payment is, which offsets the discounted amount. With 100.00 of credits and a bill of 80.00, a transfer clears the bill and leaves the heirs 20.00, while early payment at 5% and 19 years leaves 40.43 owed. Even a divorce at 0% clears a living member's bill at face value.
- **Should a bill follow credits that have been passed on?** It doesn't, so a successor can be paid while it stays open. If a final bill of 80.00 is recorded a week after a transfer of 100.00, the heir is repaid all 100.00. And a bill from before a divorce doesn't touch the spouse's part of a year that is allocated afterward. At 50%, that spouse gets 50.00 and 30.00 stays owed, where allocating first would have cleared the bill and left each 10.00.
- **What if a member pays a bill that has just been offset?** That row is refused, which stops every report until it's taken out. The payment could undo the offset instead.
- **Should rows that look like slips be refused?** They aren't. Billing under a mistyped year is ignored, so the other members get that share. A divorce that is repeated on another day is applied twice. Billing for an account that closed years before goes to its successors.
- **Are the reports opened and saved in Excel?** They are written as if not. Excel would turn member 007 into 7, and garble accented names. Guarding against that would put a visible ' before such numbers.
- **Can an estate that took early payment inherit?** No, since it would then get more from the same years. The office has to name that estate's own heirs instead.
- **Who gets the credits for the year of a divorce?** Billing comes as yearly totals, so the part of that year before the divorce is counted in days, and only that part is divided. That is so even if all of the year's billing came before the divorce.
- **What about a year with a loss?** A negative surplus or billing total is refused. The office has to net a loss against a later surplus.

## Rules that must always hold
1. A year's credits add up to that year's surplus, to the cent, whoever holds them and however much has been paid.
2. An estate that took early payment gets nothing more from those years.
3. Nobody gets a check while they have unpaid bills, and no more is offset than they owe.
4. Every cent that leaves a year's credits is owed to someone, was offset or was sent, apart from an estate's discount. Nobody is paid twice.
5. Early payment never pays more than the credits' face value.
6. An event that is refused changes nothing.
7. No row that is entered late or corrected changes what an estate was paid early, unless the office changes that payment's own row.
8. No check is listed for a day before an unpaid bill that's on file.
9. One day's divorce divides an account only once for that spouse.

## Other rules
- Years are calendar years. A year is allocated once, on or after its last day, and only if someone was billed in it. Billing for a year that the board hasn't allocated has no effect.
- Billing for an unknown member, or of more than the limit, is refused when its year is allocated. The message names that member's first row for the year in billing.csv.
- Spare cents go to the largest remainders. A tie goes to the member whose number on the day of the allocation sorts first as text, to the successor who is listed first, or in a divorce to the member.
- A part repayment is rounded down for each holder, and the last repayment makes that up. A repayment has to raise the year's percent.
- An early payment is rounded to the nearest cent for each year, with half a cent going to the estate. The wait is counted in calendar years, and credits that are already due aren't discounted.
- A year that is allocated after an early payment isn't one of "those years". The estate is credited with it, and can take early payment again.
- A year that is allocated after a divorce or a transfer follows them, in the order that they happened. A closed account's later billing goes to its successors, whatever the year.
- Money that is waiting for a check is divided along with the credits.
- A bill that the credits didn't cover, or that is recorded afterward, stays with the account and never passes to a successor. On a closed account it is taken out of later allocations. After a divorce it is offset only against the member's part.
- Bills are offset as soon as there is money to meet them. A bill payment of more than is still owed is refused, so the office refunds an overpayment through billing.
- A move doesn't change an account's status, so an estate or a closed account can have one too.
- An old member number goes on naming its account, and can't be given to anyone else.
- A closed account can't give or receive credits, and an estate can't be the member in a divorce.
- A member's number and name can't be blank, even if no check is due to them. In the office's files, a number can't begin or end with a line break.
- A file needs a column for every cell that its kinds of row can use, even a blank one.
- When an early payment is refused for its `amount`, reports for earlier days still work. If the estate has no offer, the message says why, whatever the amount is.
- A check to an estate is made out to "Estate of" the member. There is no minimum check. A recorded check may be for less than is payable, and the rest stays due. To void one, delete its row.
- The checks report is refused for a day before the last recorded check, since it could list that check again. Apart from checks and unpaid bills, even of 0.00, no later row stops it. The offers report is refused if an estate holds credits and the board has set no terms.
- The offers report offsets an estate's bills against its payment, up to the whole payment. The rest stays owed.
- Rows dated after the day of a report have to be well formed, but aren't applied. A value in a cell that its kind of row doesn't use is refused.
- An amount, a member's billing for a year and a member's debt can each be up to a trillion dollars. A percent or a rate has at most two decimal places, and a cycle is at most 100 years.
