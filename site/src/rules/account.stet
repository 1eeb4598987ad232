// Where some painted time went.
import ./work { Minutes }

pub data Account {
  productive: Minutes = 0,
  // These two are overhead.
  learning: Minutes = 0,
  switching: Minutes = 0,
  // These three are wasted.
  waiting: Minutes = 0,    // The person's stage is still to come, since earlier work isn't ready.
  unskilled: Minutes = 0,  // None of the work that's left takes a skill that they have.
  spare: Minutes = 0,      // The stage, or the whole project, needed no more.
}

pub fn Account.overhead(self) -> Minutes { @learning + @switching }

pub fn Account.wasted(self) -> Minutes { @waiting + @unskilled + @spare }

pub fn Account.total(self) -> Minutes { @productive + @overhead() + @wasted() }

pub fn sum(accounts: [Account]) -> Account {
  Account {
    productive: accounts.sum(it => it.productive),
    learning: accounts.sum(it => it.learning),
    switching: accounts.sum(it => it.switching),
    waiting: accounts.sum(it => it.waiting),
    unskilled: accounts.sum(it => it.unskilled),
    spare: accounts.sum(it => it.spare),
  }
}

pub data Percents { productive: Int, overhead: Int, wasted: Int }

// It's the running totals that are rounded, so that the three always add up.
pub fn Account.percents(self) -> Percents? {
  claim if result is some(parts) { parts.productive + parts.overhead + parts.wasted == 100 }

  total = @total()
  if total == 0 { return none }
  productive = (@productive * 100 + total / 2) / total
  not_wasted = ((@productive + @overhead()) * 100 + total / 2) / total
  Percents { productive, overhead: not_wasted - productive, wasted: 100 - not_wasted }
}

expect Account {}.percents() is none

expect Account { productive: 1, learning: 1, spare: 1 }.percents()
  == Percents { productive: 33, overhead: 34, wasted: 33 }
