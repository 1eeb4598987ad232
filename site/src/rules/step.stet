// What one project gets done in one half week.
import ./account { Account }
import ./definition { burned }
import ./work { Minutes, Skill, Work, amount }

// What one person brings to a project in a half week. `share` is the time that's painted,
// `focused` is what switching leaves of that, and `effort` is what learning leaves of that.
pub data Offer { skills: List<Skill>, share: Minutes, focused: Minutes, effort: Minutes }
  where effort <= focused and focused <= share

// The work that was left before and after the half week, and an account for each offer.
pub data Step { before: Work, after: Work, accounts: List<Account> }

pub fn Offer.can_work_on(self, left: Work) -> Bool {
  left.open_stage() is some(stage) and @skills.has(stage)
}

// The brief's first rule, worded without any of the code that applies it: there's work left in
// this stage, and none in an earlier one.
pub spec fn is_ready(left: Work, stage: Skill) -> Bool {
  match stage {
    :design => left.design > 0
    :build => left.design == 0 and left.build > 0
    :test => left.design == 0 and left.build == 0 and left.test > 0
  }
}

pub spec fn has_ready_skill(skills: [Skill], left: Work) -> Bool {
  any skill in skills { is_ready(left, skill) }
}

// They can't do the stage that's ready, but could do a later one.
pub spec fn is_too_early(skills: [Skill], left: Work) -> Bool {
  not has_ready_skill(skills, left) and any skill in skills { left.at(skill) > 0 }
}

// The stage that's ready goes down by just the productive time, and no other stage changes.
pub spec fn burns_only_ready_work(step: Step) -> Bool {
  done = step.accounts.sum(it => it.productive)
  amount(step.after) == amount(step.before) - done and every stage: Skill {
    is_ready(step.before, stage) or step.after.at(stage) == step.before.at(stage)
  }
}

// Only the stage that's open at the start is worked on, so a handover waits for the next half
// week. If that stage needs less than is offered, the earlier offers are the ones that count.
pub fn take_step(before: Work, offers: [Offer]) -> Step {
  claim result.before == before and result.accounts.size == offers.size
  claim burns_only_ready_work(result)
  claim every at in 0..offers.size {
    is_fair(result.accounts[at], offers[at].share, offers[at].skills, before)
  }

  claim every at in 0..offers.size { has_true_totals(result.accounts[at], offers[at], before) }

  // Effort that could be used is never thrown away.
  claim spends(result, offers)

  stage = before.open_stage() else return Step {
    before,
    after: before,
    accounts: offers.map(it => Account { spare: it.share }),
  }

  var accounts = List<Account>(), done = 0
  for at, offer in offers {
    invariant done == min(ready_work(before), offers[..at].sum(it => ready_effort(it, before)))
    invariant accounts.size == at
      and every past in 0..at { is_spent(accounts[past], offers, past, before) }

    account = spend(offer, before, before.at(stage) - done)
    done += account.productive
    accounts.push(account)
  }

  Step { before, after: before.less(stage, done), accounts }
}

pub spec fn spends(step: Step, offers: [Offer]) -> Bool {
  step.after == burned(step.before, offers.sum(it => ready_effort(it, step.before)))
    and step.accounts.size == offers.size
    and every at, account in step.accounts { is_spent(account, offers, at, step.before) }
}

spec fn is_spent(account: Account, offers: [Offer], at: Int, left: Work) -> Bool {
  offer = offers.get(at) else return false
  room = max(0, ready_work(left) - offers[..at].sum(it => ready_effort(it, left)))
  is_working = has_ready_skill(offer.skills, left)
  account.productive == min(ready_effort(offer, left), room)
    and account.switching == (if is_working { offer.share - offer.focused } else { 0 })
    and account.learning == (if is_working { offer.focused - offer.effort } else { 0 })
}

pub spec fn ready_effort(offer: Offer, left: Work) -> Int {
  if has_ready_skill(offer.skills, left) { offer.effort } else { 0 }
}

// What's left of the stage that's ready.
pub spec fn ready_work(left: Work) -> Int {
  if left.design > 0 { left.design } else if left.build > 0 { left.build } else { left.test }
}

// The account covers the whole share. All of it is wasted unless the person can do the stage
// that's ready, and it's put down to the true cause.
pub spec fn is_fair(account: Account, share: Int, skills: [Skill], left: Work) -> Bool {
  account.total() == share
    and if has_ready_skill(skills, left) {
      account.waiting == 0 and account.unskilled == 0
    } else if is_too_early(skills, left) {
      account.waiting == share
    } else if amount(left) > 0 {
      account.unskilled == share
    } else {
      account.spare == share
    }
}

// All that the discounts take from someone who works counts as overhead, and all of anyone else's
// share counts as wasted. `spends` gives the parts, and this says which total they go to.
spec fn has_true_totals(account: Account, offer: Offer, left: Work) -> Bool {
  if has_ready_skill(offer.skills, left) {
    account.overhead() == offer.share - offer.effort
  } else {
    account.wasted() == offer.share
  }
}

// `room` is how much more the open stage can take in this half week.
fn spend(offer: Offer, left: Work, room: Minutes) -> Account {
  if not offer.can_work_on(left) {
    has_later_work = offer.skills.any(skill => left.at(skill) > 0)
    return if has_later_work {
      Account { waiting: offer.share }
    } else {
      Account { unskilled: offer.share }
    }
  }

  productive = min(offer.effort, room)
  Account {
    productive,
    switching: offer.share - offer.focused,
    learning: offer.focused - offer.effort,
    spare: offer.effort - productive,
  }
}
