# Reviews

## 2027-01-09, at 4b5937f

One small bug was found, and no wrong amount from correct records.

### What was tried
- A separate model, written from README.md and NOTES.md after reading the code, against the built command on 4,000 random histories with every kind of row. They had ties, many rows on one day, leap days, renumbering and chains of heirs. Every report but `years` was compared, and agreed to the cent. So did the file and line of 18,000 refusals.
- Odd amounts, dates, shares, headers, quotes, line endings and encodings; files that were empty, cut short or behind a link; rows entered twice; a report piped into its own folder; and README.md's commands.
- 20,000 odd member numbers. Each was refused, or came back from the checks report into checks.csv as the same member.
- test/large.py with 300,000 members: 11 to 18 s for a report. With 50,000 members, as many estates, divorces, heirs in a chain, heirs of one account or reissues on one account, or 800 repayments: 7 s at most.

### Bugs
1. **A line that looks blank stops every report.** In a copy of the example, run `echo ' ' >> office/billing.csv`, and then `accounts office`. The report should be as before, since README.md says that blank rows are ignored. It exits with 1: "billing.csv, line 13: a row has a different number of cells than the header". The same happens in checks.csv, and for `,,` in history.csv. An empty line is ignored, as is one with a blank cell for every column.

### For the owner to decide
Each of these was seen, and could hurt a user. README.md or NOTES.md allows all but the last.

1. **A lost check can be stuck for good.** Ann has a check for 240.00, her account is transferred to Bo and Cy, and Bo's estate takes early payment. A `reissue` is refused with "void the check instead", and the `void` is refused because it would reach Bo's estate. The 240.00 stays issued, so not even Cy's half can be paid or remitted.
2. **A reissue is refused for unpaid bills** (NOTES.md's open question). The message doesn't suggest a void. A bill that is entered late, with an earlier date, stops every report after the replacement has been sent. But a bill of the same day in a later row doesn't, so the order of two rows decides it.
3. **A replacement that is also put in checks.csv costs the member that much.** With 360.00 payable, a 240.00 reissue and a 240.00 row for it leave 120.00, with no warning.
4. **A list for a past day ignores later moves, deaths and transfers that are on file.** `checks` lists a member whose death and transfer are dated a few weeks later. `unclaimed` lists one whose new address is dated the next day.
5. **A `move` that only gives a new number blanks the address.** If 240.00 has waited three years uncollected, it's unclaimed at once.
6. **A bill after a transfer is never met from what was passed on,** even in the next row of the same day. The heir is paid in full, and the 30.00 stays owed.
7. **A bill that was offset and then paid stops every report** until the payment's row is taken out.
8. **Some mistakes move money with no warning.** Billing under year `10` for `2010` gives that share to the others. A repeated billing row or bill counts twice. A 50% divorce repeated a day later gives the spouse 75%. If checks.csv is cut short, so that its last `240` reads `24`, the other 216.00 is listed again.
9. **Ditto marks typed by hand swallow a row.** If two rows in a row end in a bare `"` in a notes column, CSV reads the second as part of the first one's note. In checks.csv that member was listed for a second check, and in billing.csv they got no credits, with no warning. The file is valid CSV, so this isn't counted as a bug.
