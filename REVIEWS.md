# Reviews

## 2027-01-09, at 4b5937f

One small bug was found, and no wrong amount from correct records.

### What was tried
- A separate model, written from README.md and NOTES.md after reading the code, against the built command on 4,000 random histories with every kind of row. They had ties, many rows on one day, leap days, renumbering and chains of heirs. Every report but `years` was compared, and agreed to the cent. So did the file and line of 18,000 refusals.
- Odd amounts, dates, shares, headers, quotes, line endings and encodings; files that were empty, cut short or behind a link; rows entered twice; a report piped into its own folder; and README.md's commands.
- 20,000 odd member numbers. Each was refused, or came back from the checks report into checks.csv as the same member.
- test/large.py with 300,000 members: 11 to 18 s for a report. With 50,000 members, as many estates, divorces, heirs in a chain, heirs of one account or reissues on one account, or 800 repayments: 7 s at most.

### Bugs
1. **A line that looks blank stops every report.** In a copy of the example, run `echo ' ' >> office/billing.csv`, and then `accounts office`. The report should be as before, since README.md says that blank rows are ignored. It exits with 1: "billing.csv, line 13: a row has a different number of cells than the header". The same happens in checks.csv, and for `,,` in history.csv. An empty line is ignored, as is one with a blank cell for every column.

### For the owner to decide
Each of these was seen, and could hurt a user. README.md or NOTES.md allows all but the last.

1. **A lost check can be stuck for good.** Ann has a check for 240.00, her account is transferred to Bo and Cy, and Bo's estate takes early payment. A `reissue` is refused with "void the check instead", and the `void` is refused because it would reach Bo's estate. The 240.00 stays issued, so not even Cy's half can be paid or remitted.
2. **A reissue is refused for unpaid bills** (NOTES.md's open question). The message doesn't suggest a void. A bill that is entered late, with an earlier date, stops every report after the replacement has been sent. But a bill of the same day in a later row doesn't, so the order of two rows decides it.
3. **A replacement that is also put in checks.csv costs the member that much.** With 360.00 payable, a 240.00 reissue and a 240.00 row for it leave 120.00, with no warning.
4. **A list for a past day ignores later moves, deaths and transfers that are on file.** `checks` lists a member whose death and transfer are dated a few weeks later. `unclaimed` lists one whose new address is dated the next day.
5. **A `move` that only gives a new number blanks the address.** If 240.00 has waited three years uncollected, it's unclaimed at once.
6. **A bill after a transfer is never met from what was passed on,** even in the next row of the same day. The heir is paid in full, and the 30.00 stays owed.
7. **A bill that was offset and then paid stops every report** until the payment's row is taken out.
8. **Some mistakes move money with no warning.** Billing under year `10` for `2010` gives that share to the others. A repeated billing row or bill counts twice. A 50% divorce repeated a day later gives the spouse 75%. If checks.csv is cut short, so that its last `240` reads `24`, the other 216.00 is listed again.
9. **Ditto marks typed by hand swallow a row.** If two rows in a row end in a bare `"` in a notes column, CSV reads the second as part of the first one's note. In checks.csv that member was listed for a second check, and in billing.csv they got no credits, with no warning. The file is valid CSV, so this isn't counted as a bug.

## 2027-01-09, at 5c4d3a7

A second review of the same code, which looked where the first didn't. Two small bugs were found. The first review's bug and cases still stand.

### What was tried
- 1,500 random histories through the release build, with no model, so that no mistake could be copied from the code. The `years` report agreed with `holdings`, `accounts` and the early payments' rows. Recording a list of checks or unclaimed money emptied it. No report's figures changed when members and billing were shuffled, when the other files were put newest day first, or when every date was moved by -2,000, -400 or 7,600 years.
- The same divorce or transfer with its year allocated before it, on its day and after it.
- The limits: 200,000 members who were each billed a trillion, 10,000 years with a trillion each, and the largest shares. Nothing overflowed.
- Today's date in ten settings of `TZ`, odd options and folder names, a full disk, dates with times, spare columns, and addresses that look like formulas.
- The library, through README.md's program and a caller of its own: past dates, a copied ledger, a member who is added late, and 400,000 refusals among 200,000 tied members, which took 0.3 s.

### Bugs
1. **A divorce on December 31 gives the spouse a day too much, if the year is allocated that day.** In a copy of the example, date the allocation of 2024 on 2024-12-31, which NOTES.md allows. Add `2024-12-31,111,divorce,,104,,50,,` to history.csv, and run `holdings office`. NOTES.md says that only the part of the year before the divorce is divided. That's 365 of 366 days, so of Ann's 187.50, Di should get 93.49, as she does if the allocation is dated a day later. The program gives each of them 93.75, with no warning.
2. **Two unused columns with the same heading stop every report.** In a copy of the example, run `sed -i '1s/$/,note,note/; 2,$s/$/,,/' office/members.csv`, and then `accounts office`. The report should be as before, since README.md says that other columns are ignored. It exits with 1: "members.csv, line 1: two columns have the same name". Two columns with blank headings are ignored.

### For the owner to decide
Each of these was seen, and could hurt a user. None is plainly against SPEC.md, README.md or NOTES.md.

1. **Correcting old billing after checks have gone out can stop every report.** Add a forgotten `2004,105,10.00` to the example's billing.csv, and all six are refused at a check that was really sent: "checks.csv, line 2: only 79.74 is payable to the member". Nothing records an overpayment, so the office has to leave the billing wrong or misstate its checks.
2. **A thousands comma can pay a member twice, if the file has a spare last column.** Under `date,member,amount,note`, the hand-typed row `2026-02-01,1,1,200.50` is read as a check for 1.00, and 1,199.50 is listed again. In billing.csv, the same slip cut a share of about 418.00 to 0.81. It happens even if the spare column has no heading, and there is no warning.
3. **A bill from before a divorce can escape the offset.** Ann owes 100.00 from 2025-01-10, has no older credits, and gives Bo 100% on 2025-02-01. If her 732.00 for 2024 is allocated in January, the bill is met and 632.00 is payable to Bo. If it's allocated in April, all 732.00 is payable to him, and the bill stays owed. A transfer meets the bill either way.
4. **A new address that is typed under `to` becomes the member's number.** In the example, `2026-02-02,202,move,,"9 New Rd, Salem",,,,` is accepted, and blanks Gus's address. His 30.00 drops off the checks report, and is unclaimed by 2028-11-03.
5. **An heir who is listed twice gets two shares,** even under an old and a new number. `2;3;2` divides 732.00 as 488.00 and 244.00.
6. **A mistyped year in a history row's date can change a check with no warning.** A bill payment dated 2052 for 2025 is ignored, so the bill is offset although it was paid. A divorce dated 2015 for 2025 gives the spouse none of 2024.
7. **A rate of `0.05` means 0.05%.** If 5% was meant, an estate is offered 725.08 in place of 289.68.
8. **In the library, an offer for a past day uses today's terms.** With 5% in force in 2015 and 10% from 2020, `offer` for 2015 gives 42.41 in place of 64.46. It also makes an offer for a day before the death. The command isn't affected.
