// The divorces and transfers by which accounts have passed credits on.
import time { Date }
import ./balance { Balance }
import ./credit_year { AccountId, Shares }
import ./divorce { Divorce }
import ./money { Amount }

pub type Succession = divorce(Divorce) | transfer(giver: AccountId, shares: Shares)

// Returns whose account is divided.
pub fn Succession.giver(self) -> AccountId {
  match self {
    :divorce(divorce) => divorce.member
    :transfer(giver, _) => giver
  }
}

// Returns the shares of the giver's payable money.
pub fn Succession.shares(self) -> Shares {
  match self {
    :divorce(divorce) => divorce.shares()
    :transfer(_, shares) => shares
  }
}

// Returns how much of the giver's unpaid bills has to come out of credits before they pass on. A
// spouse's part doesn't meet bills from after the divorce.
pub fn Succession.bills_to_meet(self, giver: Balance) -> Amount {
  match self {
    :divorce(divorce) => giver.still_owed(divorce.bill_total)
    :transfer(_, _) => giver.owed
  }
}

// A surplus is allocated after its year has ended, when some of those who earned it have already
// passed their credits on. So each succession is kept, and applied to later allocations too.
//
// `all` is the whole history. The other fields are indexes into it, without which each divorce and
// each voided check would have to search it.
pub type SuccessionLog {
  pub readonly all: List<Succession> = [],               // Oldest first.
  divorces: Set<(Date, AccountId, AccountId)> = Set(),   // The day, member and spouse of each.
  pub readonly transfers: Map<AccountId, Size> = Map(),  // Each giver's place in `all`.
}
  claim every day: Date, member: AccountId, spouse: AccountId {
    @divorces.has((day, member, spouse)) == (@times_divided(day, member, spouse) > 0)
  }

  claim every id, at in @transfers { @transfer_giver(at) == id }

// How many divorces on that day have divided the member's account for that spouse.
pub spec fn SuccessionLog.times_divided(
  self,
  day: Date,
  member: AccountId,
  spouse: AccountId,
) -> Int {
  @all.count(succession => {
    succession is :divorce(divorce)
      and divorce.date == day
      and divorce.member == member
      and divorce.spouse == spouse
  })
}

// The account that was closed by the succession at that position, if it's a transfer.
pub spec fn SuccessionLog.transfer_giver(self, at: Int) -> AccountId? {
  if @all.get(at) is some(:transfer(giver, _)) { giver } else { none }
}

pub fn SuccessionLog.new() -> SuccessionLog { SuccessionLog {} }

pub fn SuccessionLog.has_divorce(self, day: Date, member: AccountId, spouse: AccountId) -> Bool {
  @divorces.has((day, member, spouse))
}

pub fn SuccessionLog.add(edit self, take succession: Succession) {
  match succession {
    :divorce(divorce) => @divorces.add((divorce.date, divorce.member, divorce.spouse))
    :transfer(giver, _) => @transfers[giver] = @all.size
  }

  @all.push(succession)
}
