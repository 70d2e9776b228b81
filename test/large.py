#!/usr/bin/env python3
# Runs every report on a large cooperative, and checks that the reports agree with each other and with
# the input. MEMBERS sets its size.
import csv
import io
import os
import random
import subprocess
import time
from collections import Counter
from fractions import Fraction

MEMBERS = int(os.environ.get("MEMBERS", 20_000))
YEARS = range(1985, 2025)
CYCLE = 20
rng = random.Random(1)


def dollars(amount):
    return f"{amount // 100}.{amount % 100:02}"


def cents(text):
    return int(text.replace(".", ""))


def write(name, header, rows):
    with open(f"office/{name}.csv", "w") as file:
        file.write(header + "\n")
        file.writelines(row + "\n" for row in rows)


def report(name, as_of="2026-01-15"):
    started = time.monotonic()
    command = [os.environ["PROGRAM"], name, "office", "--as-of", as_of]
    text = subprocess.run(command, check=True, stdout=subprocess.PIPE, text=True).stdout
    print(f"{name}: {time.monotonic() - started:.1f} s")
    return csv.DictReader(io.StringIO(text))


def total(rows, *columns):
    return sum(cents(row[column]) for row in rows for column in columns)


surpluses = {year: rng.randrange(MEMBERS * 5_000, MEMBERS * 15_000) for year in YEARS}
board = [f"1985-01-01,early_terms,,,,5.25,{CYCLE}"]
for year, surplus in surpluses.items():
    board.append(f"{year + 1}-04-01,allocate,{year},{dollars(surplus)},,,")
    board.append(f"{year + CYCLE}-11-01,repay,{year},,40,,")
    board.append(f"{year + CYCLE + 1}-11-01,repay,{year},,100,,")

# Each change is to a member in the first half, and passes credits to members in the second.
history = []
bills = 0
moved = {}  # The year in which a member got a new number.
paid_early = {}  # The year in which an estate took early payment.
for member in range(MEMBERS // 2):
    year = rng.choice(YEARS[2:])
    bill = rng.randrange(30_000)
    bills += bill
    first, second = (rng.randrange(MEMBERS // 2, MEMBERS) for _ in range(2))
    history.append(f"{year}-05-01,{member},unpaid_bill,{dollars(bill)},,,,")
    death = f"{year}-06-01,{member},death,,,,,"
    change = rng.choice(["move", "divorce", "transfer", "early_payment"])
    if change == "move":
        history.append(f"{year}-06-01,{member},move,,N{member},,,2 Elm St")
        moved[member] = year
    elif change == "divorce":
        history.append(f"{year}-06-01,{member},divorce,,{first},,50,")
    elif change == "transfer":
        history += [death, f"{year}-07-01,{member},transfer,,{first};{second},2;1,,"]
    else:
        history.append(death)
        paid_early[member] = year

billing = {year: [rng.randrange(20_000, 400_000) for _ in range(MEMBERS)] for year in YEARS}


def allocate(year):
    whole = sum(billing[year])
    parts = [divmod(surpluses[year] * billed, whole) for billed in billing[year]]
    numbers = [f"N{n}" if n in moved and moved[n] <= year else str(n) for n in range(MEMBERS)]
    shares = [share for share, _ in parts]
    by_remainder = sorted(range(MEMBERS), key=lambda n: (-parts[n][1], numbers[n]))
    for n in by_remainder[: surpluses[year] - sum(shares)]:
        shares[n] += 1
    return shares


# An early payment's row needs its amount, which the program refuses unless it's right to the cent.
payments = Counter()
for year in YEARS:
    shares = allocate(year)
    for member, paid in paid_early.items():
        wait = year + CYCLE - paid
        if year < paid and wait >= 0:
            payments[member] += int(shares[member] / Fraction("1.0525") ** wait + Fraction(1, 2))
        elif wait == -1:  # The board has repaid 40% of this year, and all of the years before it.
            payments[member] += shares[member] - shares[member] * 40 // 100
for member, paid in paid_early.items():
    history.append(f"{paid}-07-01,{member},early_payment,{dollars(payments[member])},,,,")

os.mkdir("office")
write("members", "member,name,address", (f"{n},Member {n},{n} Main St" for n in range(MEMBERS)))
write("billing", "year,member,billed", (
    f"{year},{n},{dollars(billed)}" for year in YEARS for n, billed in enumerate(billing[year])
))
write("board", "date,decision,year,surplus,percent,rate,cycle", board)
write("history", "date,member,event,amount,to,shares,percent,address", history)
write("checks", "date,member,amount", [])

held = Counter()
for row in report("holdings"):
    held[row["year"]] += cents(row["held"])

years = list(report("years"))
assert len(years) == len(YEARS)
for row in years:
    gone = total([row], "repaid", "taken_for_bills", "paid_early", "discounts")
    assert held[row["year"]] + gone == surpluses[int(row["year"])], row

offers = list(report("offers"))
assert offers and all(cents(row["payment"]) <= cents(row["held"]) for row in offers)

checks = list(report("checks"))
write("checks", "date,member,amount", (f"{c['date']},{c['member']},{c['amount']}" for c in checks))
accounts = list(report("accounts"))
assert total(accounts, "payable") == 0
assert total(accounts, "issued") == total(checks, "amount")
assert total(accounts, "offset", "owed") == bills
assert total(accounts, "issued", "offset") == total(years, "repaid", "taken_for_bills", "paid_early")

# Then every other check is lost, and is replaced.
history = [f"{row}," for row in history]
for check in checks[::2]:
    history.append(f"2026-01-20,{check['member']},reissue,{check['amount']},,,,,{check['date']}")
    check["date"] = "2026-01-20"
write("history", "date,member,event,amount,to,shares,percent,address,check_date", history)
assert list(report("accounts", "2026-01-20")) == accounts
assert not list(report("checks", "2026-01-20"))

# Then every check comes back, some to accounts that have closed since, and nobody can be found. The
# heirs have no bills, so all of that money goes to the state.
closed = range(MEMBERS // 2, MEMBERS * 3 // 4)
for member in closed:
    first, second = (rng.randrange(member + 1, MEMBERS) for _ in range(2))
    history.append(f"2026-02-01,{member},transfer,,{first};{second},2;1,,,")
history += [f"2026-03-01,{c['member']},void,{c['amount']},,,,,{c['date']}" for c in checks]
history += [f"2026-03-01,{member},move,,,,,," for member in range(MEMBERS)]
board = [f"{row}," for row in board] + ["2026-01-01,dormancy,,,,,,3"]
write("board", "date,decision,year,surplus,percent,rate,cycle,wait", board)
write("history", "date,member,event,amount,to,shares,percent,address,check_date", history)
write("remitted", "date,member,amount", [])

kept = [c for c in checks if int(c["member"].lstrip("N")) not in closed]
assert total(report("unclaimed", "2029-02-28"), "amount") == total(kept, "amount")

unclaimed = report("unclaimed", "2029-03-01")
write("remitted", ",".join(unclaimed.fieldnames), (",".join(row.values()) for row in unclaimed))
accounts = list(report("accounts", "2029-03-01"))
assert total(accounts, "issued") == 0
assert total(accounts, "remitted") == total(checks, "amount")
