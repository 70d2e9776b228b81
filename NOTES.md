# Notes

## Rules that must always hold
1. A year's credits add up to that year's surplus, to the cent, whoever holds them and however much has been paid.
2. An estate that took early payment gets nothing more from those years.
3. Nobody gets a check, even a replacement, while they have unpaid bills, and no more is offset than they owe.
4. Every cent that leaves a year's credits is in exactly one place, apart from an estate's discount: payable, offset, in a check that isn't void, or remitted. Nobody is paid twice.
5. Early payment never pays more than the credits' face value.
6. An event that is refused changes nothing.
7. No row that is entered late or corrected changes what an estate was paid early, unless the office changes that payment's own row.
8. No check or unclaimed money is listed for a day before a check (void or not), a reissue, an unpaid bill or a remittance that's on file.
9. One day's divorce divides an account only once for that spouse.
10. A void returns exactly one recorded check's amount, and no check is voided twice.
11. No cent is remitted before it has waited the full time, or from an account with an address or unpaid bills.
12. A reissue changes nobody's totals in the accounts report.
13. Of a check and its replacements, at most one stands at any time.
14. A new number never costs a member their address.
15. With nothing else in between, allocating the newest year just after a divorce leaves everyone the same credits and bills as allocating it just before. The one exception is that a bill is met once, and an offset is never undone. So if this divorce meets a bill from before an earlier divorce, out of credits or money gained since, the year doesn't meet it again. Say that Cy owes 100.00, gives Di 50%, inherits 120.00 and divorces again. Of Cy's 300.00 for the year, Di gets 100.00 if it's allocated before the second divorce, and 150.00 if after.
16. A blank row changes no report.

## Other rules
- Years are calendar years. A year is allocated once, on or after its last day, and only if someone was billed in it. Billing for a year that the board hasn't allocated is ignored, so under a mistyped year the other members get that share.
- Losses are refused: neither a surplus nor billing can be negative. The office has to net a loss against a later surplus.
- Billing for an unknown member, or of more than the limit, is refused when its year is allocated. The message names that member's first row for the year in billing.csv.
- Spare cents go to the largest remainders. A tie goes to the member whose number on the day of the allocation sorts first as text, to the successor who is listed first, or in a divorce to the member.
- A part repayment is rounded down for each holder, and the last repayment makes that up. A repayment has to raise the year's percent.
- An early payment's discount compounds yearly, from the year in which each year's credits would have been repaid. The cooperative keeps the difference.
- An early payment is rounded to the nearest cent for each year, with half a cent going to the estate. The wait is counted in calendar years, and credits that are already due aren't discounted.
- An early payment fixes only its total. Late rows that leave its `amount` the same are accepted, and count as coming before it, even if they make other money payable to the estate from a year that it settled.
- A year that is allocated after an early payment isn't one of "those years". The estate is credited with it, and can take early payment again.
- An estate that took early payment can't inherit. The office has to name that estate's own heirs instead.
- The year of a divorce goes by days. Only the part of that year before the divorce is divided, even if all of its billing came before. The day of the divorce doesn't count, even on December 31 of a year that is already allocated. What has been repaid of that year is divided like any payable money.
- A divorce that is repeated on another day is accepted. Two spouses may each divide their own account on one day, in the order of their rows, so the second divides what the first gave too.
- A year that is allocated after a divorce or a transfer follows them, in the order that they happened. A closed account's later billing goes to its successors, whatever the year.
- Money that is waiting for a check is divided along with the credits.
- Unpaid bills come out of credits before they pass on, at face value and oldest year first, even in a 0% divorce. Early payment offsets only the discounted amount, so it can leave a debt that a transfer would have cleared.
- A bill never follows credits that have been passed on. One that they didn't cover, or that is dated afterward, stays with the account, and a successor can be paid while it's open. On a closed account it is taken out of later allocations.
- When the year of a divorce, or an earlier one, is allocated after it, what is still owed of the bills from before the divorce comes out of the member's credits for that year, at face value, and then the rest is divided. That's so even at 0%, or on January 1. For this, payments and offsets count against the oldest bills first. Nothing is taken out of a later year.
- A bill that comes after a divorce's row, even on the same day, is offset only against the member's part.
- Bills are offset as soon as there is money to meet them. A bill payment of more than is still owed is refused, as is paying a bill that was already offset. That row stops every report from its day on, so the office takes it out and refunds the money through billing.
- A move doesn't change an account's status, so an estate or a closed account can have one too.
- Anything under a move's `to` counts as a new number, even one that the account has or had, so the row needs the address. If the number is someone else's, the message says that instead.
- An old member number goes on naming its account, and can't be given to anyone else.
- A closed account can't give or receive credits, and an estate can't be the member in a divorce.
- A member's number and name can't be blank, even if no check is due to them. In the office's files, a number can't begin or end with a line break.
- A file needs a column for every cell that its kinds of row can use, even a blank one.
- An office that keeps its own notes under `wait` in board.csv, or `check_date` in history.csv, renames that column. A value there is refused in a row that doesn't use it.
- A thousands comma is looked for only in the amount that its file uses, and spaces around it don't hide it. So a spare `amount` column in members.csv is ignored like any other. If the comma gives the row too many cells, the message says that instead.
- If remitted.csv is there, it's read and needs its header, even if the board has set no dormancy.
- When an early payment is refused for its `amount`, reports for earlier days still work. If the estate has no offer, the message says why, whatever the amount is.
- A check to an estate is made out to "Estate of" the member. There is no minimum check. A recorded check may be for less than is payable, and the rest stays due.
- A void or a reissue cancels a whole check, and the check's row stays. It has to be dated after a check in checks.csv, since a day's history comes before its checks. A replacement can be voided or reissued on its own day, by a later row.
- A replacement counts as recorded at its row. So of the checks with its date and amount, it comes after earlier rows' replacements, and before those in checks.csv.
- A reissue is refused while the member has unpaid bills. Those are the bills that are open at its row, so not one in a later row of the same day. If there is no such check, the message says that, even on a closed account or one with bills.
- A voided check's money meets the bills that are open on the day of the void. It doesn't restore credits that were taken for bills in the meantime, and a divorce since the check doesn't divide it.
- On a closed account, a voided check's money follows the transfers in the order that they happened. What reaches a closed successor by several routes is added up before it meets their bills and is divided.
- A void is refused if even a cent would reach a successor that took early payment, though it would only meet their bills or pass through. A share that comes to 0.00 doesn't count. An estate that took early payment can void its own checks.
- Payable money is dated the day that it became payable to its account, and the oldest leaves first. So in a divorce the member keeps the newest, with its dates. A death or a move changes no date, and the wait doesn't depend on how long the address has been blank.
- A new dormancy applies to all money from its day on, and leaves earlier remittances alone. Nothing undoes a remittance. One of 0.00 is accepted for any member.
- Apart from checks, reissues, unpaid bills and remittances, even of 0.00, no later row stops the checks or the unclaimed report, not even a void. If a reissue is among several that do, the message gives the last reissue's date.
- A later move doesn't stop the unclaimed report. So one for an earlier day lists a member whose new address is on file with a later date, and a remittance for that earlier day is accepted.
- The offers report is refused if an estate holds credits and the board has set no terms.
- The offers report offsets an estate's bills against its payment, up to the whole payment. The rest stays owed.
- Reports aren't guarded against Excel, which would turn member 007 into 7 and garble accented names. Only a cell that would run as a formula is escaped.
- Rows dated after the day of a report have to be well formed, but aren't applied. A value in a cell that its kind of row doesn't use is refused.
- An amount, a member's billing for a year and a member's debt can each be up to a trillion dollars. A percent or a rate has at most two decimal places, and a cycle is at most 100 years.
