#!/bin/sh
# Checks that the built program reads a real folder, reports as of today unless it's told a day, and
# exits with 3 if its report is lost.
set -eu

mkdir office
printf 'member,name,address\n1,Ann,1 Main St\n' > office/members.csv
printf 'year,member,billed\n2000,1,500\n' > office/billing.csv
printf 'date,member,event\n' > office/history.csv
printf 'date,member,amount\n' > office/checks.csv
cat > office/board.csv <<'END'
date,decision,year,surplus,percent
2001-04-01,allocate,2000,80,
2020-01-01,repay,2000,,25
9000-01-01,repay,2000,,100
END

"$PROGRAM" years office | grep '^2000,80.00,60.00,20.00'
"$PROGRAM" years office --as-of 9000-01-01 | grep '^2000,80.00,0.00,80.00'

# Standard output is open only for reading, so nothing can be written to it.
status=0
"$PROGRAM" checks office 1< office/checks.csv || status=$?
test "$status" -eq 3
