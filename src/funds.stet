// Money that knows its age.
import time { Date }
import ./dormancy { Wait, cutoff, has_waited }
import ./money { Usd }

// The money that became payable on one day.
pub data Lot { since: Date, amount: Usd } where amount > 0

pub type Funds { pub readonly lots: List<Lot> = [] }
  // The lots are kept oldest first.
  claim every later in 0..@lots.size, earlier in 0..later {
    @lots[earlier].since < @lots[later].since
  }

pub fn Funds.new() -> Funds { Funds {} }

pub spec fn Funds.total(self) -> Usd { @lots.sum(lot => lot.amount) }

// How much of the money is dated `day` or earlier.
pub spec fn Funds.as_old_as(self, day: Date) -> Usd {
  @lots.sum(lot => if lot.since <= day { lot.amount } else { 0 })
}

// How much of the money has waited that long by `date`.
pub spec fn Funds.waited(self, wait: Wait, date: Date) -> Usd {
  @lots.sum(lot => if has_waited(lot.since, wait, date) { lot.amount } else { 0 })
}

pub fn Funds.dormant(self, wait: Wait, date: Date) -> Usd {
  claim result == @waited(wait, date) and 0 <= result <= @total()

  last = cutoff(wait, date) else return 0
  @lots.sum(lot => if lot.since <= last { lot.amount } else { 0 })
}

pub fn Funds.add(edit self, amount: Usd, since: Date) {
  require amount >= 0

  claim @total() == (old self).total() + amount
  claim every day: Date {
    @as_old_as(day) == (old self).as_old_as(day) + if since <= day { amount } else { 0 }
  }

  if amount == 0 { return }

  // Most money is new, so the search starts at the end.
  var at = @lots.size
  while at > 0 and @lots[at - 1].since >= since { at -= 1 }
  if at < @lots.size and @lots[at].since == since {
    @lots[at].amount += amount
  } else {
    @lots.insert(at, Lot { since, amount })
  }
}

// Removes that much of the oldest money, and returns it with its dates.
pub fn Funds.take_oldest(edit self, amount: Usd) -> Funds {
  proved require 0 <= amount <= @total()

  claim if amount == 0 { self == old self }
  claim result.total() == amount and @total() == (old self).total() - amount
  claim every day: Date {
    result.as_old_as(day) == min(amount, (old self).as_old_as(day))
      and @as_old_as(day) == (old self).as_old_as(day) - result.as_old_as(day)
  }

  var whole_lots = 0, left = amount
  while left > 0 and @lots[whole_lots].amount <= left {
    left -= @lots[whole_lots].amount
    whole_lots += 1
  }

  var taken = copy @lots[..whole_lots]
  @lots.remove_range(0, whole_lots)
  if left > 0 {
    taken.push(Lot { since: @lots[0].since, amount: left })
    @lots[0].amount -= left
  }

  Funds { lots: taken }
}

// Adds money that keeps its own dates.
pub fn Funds.merge(edit self, other: Funds) {
  claim @total() == (old self).total() + other.total()
  claim every day: Date {
    @as_old_as(day) == (old self).as_old_as(day) + other.as_old_as(day)
  }

  for lot in other.lots { @add(lot.amount, lot.since) }
}
