# Cooperative capital credits

An electric cooperative is owned by its customers, who are called members. When it takes in more in a year than it spends, it shares that surplus among them, in proportion to what each was billed. A member's share is a **capital credit**. It isn't paid right away: the cooperative keeps the money until its board decides to repay that year, often twenty years later. By then the member may have moved, divorced, died or left a bill unpaid.

This program keeps track of all that for the cooperative's office. It says what each member holds, what was kept to meet (or *offset*) their unpaid bills, which checks are due, and what has gone unclaimed and is due to the state. It's a library, with a small command that drives it. SPEC.md is the owner's brief, and NOTES.md has the rules that must always hold and the finer points.

## Listing the checks that are due

The office keeps its records as CSV files in one folder, and example/ has a small set. From the top of this project, build the command and ask it which checks are due:

    stet release -o out/credits
    out/credits checks example --as-of 2026-01-15

The second command prints this:

    date,member,payee,address,amount
    2026-01-15,111,Ann Alder,"7 Hill Rd, Elkton",37.50
    2026-01-15,105,Estate of Ed Eads,"6 Elm St, Elkton",49.47
    2026-01-15,201,Flo Alder,"1 Bay St, Dover",37.50
    2026-01-15,202,Gus Cole,"8 Ash Ct, Salem",30.00
    2026-01-15,203,Hal Cole,"5 Fir Way, Salem",15.00

Ann's share of the surplus of 2005 was 150.00. Half of it went to Flo in their divorce, and the board has now repaid half of that year, so each is due 37.50. Ed's estate chose to be paid early, at a discount. Gus and Hal inherited their credits from Cy. Bo isn't listed because his money went to his unpaid bills, and Di isn't because the office has no address for her.

The command changes no file. So once the checks are issued, record them in checks.csv, or they stay due:

    cp -r example office
    out/credits checks office > due.csv
    (echo; tail -n +2 due.csv) >> office/checks.csv

For that, checks.csv needs the same five columns as the report, as the example's has. The `echo` is in case its last line wasn't ended.

## The reports

Each report is run in the same way, and is printed as CSV. Without `--as-of`, it's as of today.

| Report | What it lists |
|-|-|
| `holdings` | Each member's credits, by year |
| `accounts` | Each member's totals: held, payable, issued, offset, still owed and remitted |
| `years` | What became of each year's surplus |
| `offers` | What each estate would get by taking early payment |
| `checks` | The checks now due |
| `unclaimed` | The money now due to the state, with each owner's last address and the date of their oldest money. It's refused until there is a dormancy. |

The checks and unclaimed reports are refused for a day before the last check, `reissue`, `unpaid_bill` or remittance, whoever's it is, and even if that check is void or that bill has since been paid. The message gives that row's date. The other reports work for any day.

The command exits with 1 if the records are wrong or the report is refused, and names the file and line of a bad row. It exits with 2 for a bad option or a file that can't be read, and with 3 if the report couldn't be written.

### When a check is lost

In a fresh copy of the example, Gus says that his check of 2024-11-15 never came, and the office writes him another on 2026-02-02. Add one row to history.csv:

    echo 2026-02-02,202,reissue,53.33,,,,,2024-11-15 >> office/history.csv
    out/credits accounts office --as-of 2026-02-02

His totals are as they were, with 53.33 issued and 30.00 payable:

    202,Gus Cole,active,63.33,30.00,53.33,0.00,0.00,0.00

Leave the old check's row in checks.csv, and **add none for the replacement,** or that would count as another check. The checks report doesn't list the replacement, and goes on listing his other 30.00. If the replacement is lost too, or comes back, reissue or void it with 2026-02-02 as its `check_date`.

A reissue is refused if the account is closed or has unpaid bills, so run a report before you send the replacement. In those cases `void` the check instead, and the checks report lists whatever is then due.

### When a check comes back

In a fresh copy of the example, Hal's check of 2024-11-15 is returned, and the office has no other address for him. Leave its row in checks.csv. Add a `void` to history.csv, and a `move` with a blank address, or he would just be listed for another check:

    echo 2026-02-02,203,void,26.67,,,,,2024-11-15 >> office/history.csv
    echo 2026-02-02,203,move,,,,,, >> office/history.csv

The 26.67 is payable again, and still dates from 2024-11-01, when the board repaid it. The board's `dormancy` is three years, so unless Hal has an address by 2027-11-01, it's then unclaimed:

    out/credits unclaimed office --as-of 2027-11-01 > unclaimed.csv

That lists Hal, and also Di, who never had an address:

    date,member,owner,last_address,since,amount
    2027-11-01,104,Di Dunn,,2024-11-01,40.00
    2027-11-01,203,Hal Cole,"5 Fir Way, Salem",2024-11-01,26.67

Once the money has gone to the state, record that, or it stays unclaimed:

    (echo; tail -n +2 unclaimed.csv) >> office/remitted.csv

For that, remitted.csv needs the same six columns as the report, as the example's has. The 26.67 now shows under `remitted` in the accounts report. It's never paid, offset or passed on, even if Hal turns up.

## The office's files

Dates are written as 2026-01-15, and amounts as 1200.50. Columns are found by name, and others are ignored. Two columns with the same heading are refused, even unused ones, unless the heading is blank. A row whose cells are all blank is ignored, however many it has and even above the header, but counts in line numbers. Every file needs its header, and every other row needs a cell for each column.

Write amounts with no thousands comma. A row of any date is refused if its `amount`, `billed` or `surplus` is just one to three digits, and the next cell is like `200.00`, in a column that is ignored. If those really are two numbers, write the amount with its cents.

| File | Columns |
|-|-|
| members.csv | `member` (a number, or any text without a semicolon), `name`, `address`. List heirs and former spouses too. |
| billing.csv | `year`, `member`, `billed`. A member's rows for one year are added up. |
| board.csv | `date`, `decision`, and the cells below |
| history.csv | `date`, `member`, `event`, and the cells below |
| checks.csv | `date`, `member`, `amount`, for each check that has been issued, even if it's now void or replaced. A replacement has no row here. |
| remitted.csv | `date`, `member`, `amount`, for what was sent to the state. It can't be more than is unclaimed that day. |

remitted.csv may be missing only if board.csv has no `dormancy` row, of any date. A column is needed only once some row's kind uses it.

| Decision | Cells | Meaning |
|-|-|-|
| `allocate` | `year`, `surplus` | Shares the surplus in proportion to that year's billing. |
| `repay` | `year`, `percent` | Repays the year up to this percent **in all**. So 40 and then 100 repays 40% and then 60%. |
| `early_terms` | `rate`, `cycle` | Estates may now be paid early. A year's credits count as due `cycle` years after it, and are discounted by `rate` percent for each year until then. |
| `dormancy` | `wait` | While an account's address is blank, its payable money is unclaimed once it's this many whole years old, from 1 to 100. The latest wait applies to all money. February 29 counts as March 1 in other years. |

| Event | Cells | Meaning |
|-|-|-|
| `move` | `address`, and perhaps `to` | The member has a new address, and a new number if `to` is given. While the address is blank, their checks wait. A new number with a blank address is refused if the account has an address, so give it again. To record both changes, blank the address in an earlier row. |
| `divorce` | `to`, `percent` | The spouse gets this percent of what the account has earned so far, once its unpaid bills have come out. That includes a year that is allocated later. The member keeps the account. A second one on the same day, from that account to that spouse, is refused, whatever its percent or their numbers. |
| `death` | | The account belongs to the estate, which is repaid as the member would have been. |
| `early_payment` | `amount` | The estate takes its offer, for every year that it holds. The amount is the offer's `payment`, before any bill is offset, even if that is 0.00. |
| `transfer` | `to`, and perhaps `shares` | Closes the account of a member or an estate, and passes everything to successors, as in `202;203`. They share equally, or by `shares` such as `2;1`. |
| `unpaid_bill` | `amount` | The member owes this much more. |
| `bill_payment` | `amount` | The member paid this much of what they owe. |
| `void` | `amount`, `check_date` | Cancels the account's first check of that date and amount that isn't yet void. The money meets unpaid bills, and the rest is payable again. On a closed account the rest follows its transfer, and its successors' own. The void is refused if any would reach a successor that took early payment. |
| `reissue` | `amount`, `check_date` | Cancels the check that a `void` would, and records a replacement that is dated this row's day and holds the same money, with the same dates. It's refused on a closed account, or one with unpaid bills. An estate or a blank address is no obstacle. |

Payable money is dated the day that it became payable to its account, so a spouse's or a successor's starts afresh. Checks, offsets, remittances and a spouse's part take the oldest first. A voided check's money gets its old dates back, unless it passes on.

Rows are applied in order of date. Within a day, the board's come first, then the history, the checks and the remittances, each in the order of its file. So if something happens after a day's checks were issued, date it the next day.

Each run works everything out afresh, so a row that is added late or corrected changes what came after it. If that would change an early payment from its `amount`, or if the amount is blank, every report for that day or later is refused. The message gives the payment that the records make. **Compare that with what the estate was really paid before you fill it in,** since a late row may already have changed it.

### Take care

The command doesn't catch these slips:

- **Date a final bill before the transfer.** Bills come out of credits before they pass on, and never follow them afterward.
- **Leave out thousands commas.** If the next column is one that's ignored, `1,200` is read as 1.00. So is `1,200.5`, and with two such columns, `1,200,000.00`.
- **Don't type ditto marks.** If two rows have a bare `"` in a notes column, the second row is read as part of the first one's note, and is lost, along with any between them.
- **Enter everything once.** An heir who is listed twice gets two shares, even under an old and a new number. A repeated billing row or bill counts twice, and a divorce that is repeated on another day divides the account again.
- **Write a rate as a percent.** A rate of `0.05` means 0.05%, and not 5%.
- **Check each year.** A row whose date has a mistyped year is applied in that year. Billing for a year that isn't allocated is ignored, and the other members get that share.
- **Run the unclaimed report for the day on which you remit.** For a past day, it lists a member whose new address is dated after that day.
- **In a spreadsheet, open member numbers as text.** Otherwise 007 can be saved as 7.

There are two things that the records have no way to put right:

- **Correcting old billing after checks have gone out can stop every report.** A check that was sent may then be for more than was payable, and nothing records an overpayment.
- **A closed account's lost check can be stuck.** Once an heir has taken early payment, it can be neither reissued nor voided.

## The library

src/ledger.stet is the way in, and src/events.stet lists its events and refusals. The library reads no file and no clock. This program can be saved in src/:

```stet
import time { Date }
import ./events { Billing }
import ./ledger { Ledger }

fn main() {
  var ledger = Ledger.new()
  ledger.add_member("101", "Ann Alder", "4 Mill Rd")
  ledger.add_member("102", "Bo Birch", "9 Pond Ln")

  billing = [Billing { member: "101", billed: 900 }, Billing { member: "102", billed: 300 }]
  ledger.record(Date { year: 2005, month: 4, day: 15 }, :allocate(2004, 200, billing))
  ledger.record(Date { year: 2024, month: 6, day: 10 }, :unpaid_bill("102", 20))
  ledger.record(Date { year: 2024, month: 11, day: 1 }, :repay(2004, 100))

  // Prints 150.00 for Ann, and 30.00 for Bo.
  for due in ledger.checks_due() { Console.print("{due.payee}: {due.amount}") }
}
```

`offer` uses the ledger as it stands, so an offer for a past day uses the board's latest terms. The command isn't affected, since it records nothing after the day of its report.

## What's proved and what's tested

A rule that is *proved* is written in the code as a claim, and `stet prove --thorough` shows that it holds for every input. A rule that is *only tested* has been tried on examples or generated inputs, by `stet test --thorough --scripts`. A change has to pass both commands.

These are proved of the library, for every history. They cover only what is recorded, so a check that was sent but never recorded is listed again. They say nothing of what happens when the office changes past records, since that makes a different history. The claims are on `Ledger` and its public methods, and on the types `CreditYear`, `Balance`, `Funds` and `SuccessionLog`. `Ledger.record` in src/ledger.stet lists its rules by name, and src/ledger_rules.stet states them.

- **A year adds up.** An allocation adds one year, with the board's surplus. No year is allocated twice or dropped, and its surplus never changes. What is still held of it, and what was repaid, taken for bills, paid early or kept as a discount, add up to that surplus, to the cent. None of them is negative.
- **Repayment.** The board can repay more of any allocated year. Each holder then gets exactly their part, rounded down, and holds that much less. No other year changes.
- **Early payment.** An estate that holds credits has an offer once there are terms, and can take it. It then gets exactly what that day's offer says, both toward its bills and as payable money. Neither part is negative, and together they are never more than the credits' face value.
- **Nothing more from those years.** Early payment settles every year that the estate holds. It never holds any of a settled year again, and gets nothing when the board repays one. No later divorce, transfer or void gives it anyone else's credits or money. It can gain only from a year that is allocated afterward, whether by its own billing or through an earlier divorce or transfer.
- **Bills come first.** Nothing is payable to a member who has unpaid bills, and no check is listed, accepted or reissued for them. What was offset and what is still owed add up to the member's own bills, less their payments.
- **Checks.** Each member who has money payable and an address is listed exactly once, for that amount and at that address, and nobody else is. The check is made out to them or their estate, by a name that isn't blank. A check is accepted if the member owes nothing and at least that much is payable, and it lowers what is payable by its amount.
- **The totals agree.** Over the whole cooperative, the money that has been paid out of all years equals what is payable, was offset, is in checks that aren't void or was remitted.
- **Voids.** A void cancels the account's first check of that date and amount that isn't yet void, and takes exactly that much out of what was issued. It's refused if there is none, so no check is voided twice. An open account can void any of its checks. The money then gets its old dates back and meets its bills, the rest is payable, and no other account changes.
- **Reissues.** A reissue cancels the check that a void would, and adds one replacement, dated that day, with the same amount and the same dates for its money. So of a check and its replacements, at most one stands. It changes nobody's credits or totals, nor the dates of their payable money. It's accepted just when there is such a check, and the account isn't closed and owes nothing.
- **Money's age.** Money is never dated earlier than the day that it reaches an account, unless it's from that account's own voided check. A check that isn't a replacement takes the oldest first.
- **Remittances.** No cent is remitted before the anniversary that the board's latest dormancy sets, or from an account with an address or unpaid bills. A remittance is accepted for as much as is unclaimed, and no more. What was remitted never comes back.
- **Unclaimed money.** Once there is a dormancy, each account with unclaimed money is listed exactly once, for that amount, and no other is.
- **Moves.** A move changes only that member's address and number, and nothing else changes them. A new number never costs a member their address. A member's move is refused just when it gives someone else's number, or gives a number and would blank their address. A number never comes to name another account. Only a member's own death or transfer changes their status, a death is never undone, and a closed account is never reopened.
- **Other members lose nothing.** A death, a bill, a bill payment, new terms or a dormancy move nobody's credits or money to anyone else. In a divorce or a transfer, only the member whose account is divided can end up with less in all.
- **A divorce counts once.** Two divorces on one day from the same account to the same spouse are never both accepted, whatever their percents, and under any of their numbers.
- **Refusals.** An event that is refused changes nothing. Events have to be recorded in order of date, so one that is dated before the last is refused, whatever else this list says.

These are proved of the command, for any rows that it has read, however late they were entered:

- **An early payment is what its row says.** An `early_payment` row is applied only if it has an amount, and the estate then gets exactly that much, counting what goes to its bills. The claims are on `record_entry` in src/office.stet and `run` in src/main.stet.
- **Later payments and bills stop a list.** Neither checks nor unclaimed money are ever listed for a day before a check, a reissue, an unpaid bill or a remittance that's on file. The claims are on `load_to_pay` in src/later_rows.stet and `run` in src/main.stet.

The proofs stop there. These are only tested:

- Who gets how much of a surplus, including its spare cents, and of a divorce or a transfer. That includes giving only to the named spouse or successors, taking bills out of credits before they pass on, and applying a divorce or a transfer to a later allocation.
- Which bills a later allocation meets for a divorce, and that allocating the newest year just before a divorce or just after it comes to the same. Rule 15 in NOTES.md gives the one exception.
- Who gets how much of a closed account's voided check, that the account keeps none of it as payable, and when such a void is accepted. That none of it ends up with a successor that took early payment is proved.
- That money isn't dated too late, when it arrives or while it waits, and that a new bill, a remittance and a spouse's part take the oldest first.
- That a remittance lowers what is payable to its own member, and to nobody else.
- The owner, last address and `since` of unclaimed money.
- The size of a discount, and which of the board's terms apply. The offer and the payment are worked out by the same function, so the proof shows that they agree, and not that the amount is right.
- Apart from a repeated divorce, which allocations, terms, dormancies, divorces, deaths, transfers, bills and bill payments are accepted.
- The two `held_by` functions, which look up an account's credits. The claims use them too.
- That an early payment's row is accepted when its `amount` is right, and that checks and unclaimed money are listed from the day of the last check, reissue, bill or remittance on, whatever other rows come later.
- Reading the files, including blank rows and thousands commas, when remitted.csv may be missing, the order of a day's rows, the messages, which of several problems is reported, and the printed reports.

The library is tested by examples, and against a plain model over generated histories. The command is tested by examples, and on a large generated cooperative. An overflow or a lookup of a missing account would stop the program, and the proofs don't rule those out.

The command works everything out afresh on each run. With 300,000 members, 40 years of billing, 130,000 reissues and 260,000 voided checks, a report took up to 14 seconds and 2.3 GB of memory.

## Finding your way in the code

| In src/ | What's there |
|-|-|
| main.stet, reports.stet | The command's options and exit codes, and the text of each report |
| strict_csv.stet | Reading a CSV file, and refusing slips by file and line |
| office.stet | Turning the office's rows into events, and recording them in order |
| later_rows.stet | The rule that a later row stops a list of checks or unclaimed money |
| ledger.stet, events.stet | The ledger, and the events that it records |
| ledger_account.stet, ledger_lists.stet, ledger_passing_on.stet | Parts of the ledger: an account, the lists of money to send, and divorces and transfers |
| ledger_rules.stet, ledger_spec.stet | The ledger's proved rules, and the terms that they use |
| credit_year.stet, balance.stet, funds.stet, succession.stet | One year's credits, one account's money, that money's dates, and past divorces and transfers |
| discount.stet, divorce.stet, dormancy.stet, money.stet | The arithmetic |
| main.tests, command_tests/ | Tests of the whole command, by subject. A module's own tests are beside it, as in ledger.tests. |
| model.tests | The plain model. Keep it and the spec functions apart from the code that they check. |
