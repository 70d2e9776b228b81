# Notes

## Open questions
SPEC.md is a short brief. These are the answers that the program goes by until the owner gives others.

- **How is the early payment discounted?** The board sets a yearly rate and the age at which it expects to repay credits. Each year's credits are discounted, with yearly compounding, from the year in which they would have been repaid. The cooperative keeps the difference.
- **What happens to unpaid bills when credits change hands?** They are first taken out of the credits, at face value and oldest year first, and only the rest is passed on. So nobody escapes a bill by passing credits on, and no successor pays another's bill out of their own credits. This is kinder to an estate in debt than early payment is, which offsets the discounted amount.
- **Can an estate that took early payment inherit?** No, since it would then get more from the same years. The office has to name that estate's own heirs instead.
- **Who gets the credits for the year of a divorce?** Billing comes as yearly totals, so the part of that year before the divorce is counted in days, and only that part is divided.
- **What about a year with a loss?** A negative surplus or billing total is refused. The office has to net a loss against a later surplus.

## Rules that must always hold
1. A year's credits add up to that year's surplus, to the cent, whoever holds them and however much has been paid.
2. An estate that took early payment gets nothing more from those years.
3. Nobody gets a check while they have unpaid bills, and no more is offset than they owe.
4. Every cent that leaves a year's credits is owed to someone, was offset or was sent, apart from an estate's discount. Nobody is paid twice.
5. Early payment never pays more than the credits' face value.
6. An event that is refused changes nothing.
