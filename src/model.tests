// A slow model of the rules in README.md and NOTES.md. It counts in cents, adds interest one day at
// a time, and calls nothing in the library.
import ./case { Case, Entry, Payment, Ruling }
import ./generated {
  covering_case, freeing_case, generated_case, last_day, interest_free_refunds_case,
  refund_percent_case,
}
import /judgment { Outcome, recompute }
import ./samples { day }

const scale: i128 = 365_000_000

type Kind = share | cover | overpayment

data Owed {
  debtor: Text,
  creditor: Text,
  kind: Kind,
  payers: List<Text>,  // Who can be made to pay it.
  first_day: Int,
  principal: Int,
  earns_interest: Bool = true,
  interest: i128 = 0,  // Unpaid, in cents times `scale`.
  earned: i128 = 0,    // In its own right, paid or not.
  earned_before_entry: i128 = 0,
}

fn Owed.balance(self) -> Int { @principal + Int(@interest / scale) }

type Model {
  case: Case,
  entry: Entry?,
  joint_categories: List<List<Text>> = [],  // For each defendant.
  debts: List<Owed> = [],
  surplus: Int = 0,
  today: Int = 0,
}

// The largest remainder method, a cent at a time.
fn divide(cents: Int, weights: [Int]) -> List<Int> {
  if cents == 0 { return weights.map(_ => 0) }
  var parts = weights.map(weight => Int(i128(cents) * weight / weights.sum()))
  while parts.sum() < cents {
    gaps =
      List.filled_by(parts.size, at => i128(cents) * weights[at] - i128(parts[at]) * weights.sum())
    parts[gaps.find_where(gap => gaps.all(other => other <= gap)) else panic("has a largest")] += 1
  }

  parts
}

fn fault(ruling: Ruling, party: Str) -> Int { ruling.fault.get(party)?.units else 0 }

fn is_joint(case: Case, category: Str, units: Int) -> Bool {
  match case.rules.liability_by_category.get(category) else case.rules.liability {
    :several => false
    :joint => units >= 1
    :joint_above(percent) => units >= percent.units + 1
    :joint_at_least(percent) => units >= max(percent.units, 1)
  }
}

fn Model.enter_judgment(edit self, ruling: Ruling) {
  faults = @case.defendants.map(name => fault(ruling, name))
  awarded = ruling.damages.filter(each => each.amount > 0).map(each => Text(each.category))
  @joint_categories =
    faults.map(units => awarded.filter(category => is_joint(@case, category, units)))
  settled_fault = @case.settlements.sum(each => fault(ruling, each.party))
  not_sued_fault = @case.not_sued.sum(name => fault(ruling, name))
  by_fault = ruling.damages.map(each => {
    divide(each.amount.units, [fault(ruling, "Rivera"), settled_fault, not_sued_fault] + faults)
  })

  awards = by_fault.map(parts => parts[1..].sum())
  settled = @case.settlements.sum(each => each.amount.units)
  @surplus = max(settled - awards.sum(), 0)
  credits = divide(settled - @surplus, awards)
  for at, damages in ruling.damages {
    joint = @case.defendants.filter(name => is_joint(@case, damages.category, fault(ruling, name)))
    shares = by_fault[at][3..]
    gap = by_fault[at][1] - credits[at]

    // What the jointly liable have to make up. It's negative if the settlements leave money over.
    is_gap_counted = gap < 0 or @case.rules.settlement_credit == :amount_paid
    missing = by_fault[at][2] + if is_gap_counted { gap } else { 0 }
    changes = if missing < 0 {
      divide(-missing, shares).map(cut => -cut)
    } else if joint.size > 0 {
      divide(missing, @case.defendants.map(name => if joint.has(name) {
        fault(ruling, name)
      } else {
        0
      }))
    } else {
      shares.map(_ => 0)
    }

    for index, name in @case.defendants {
      @debts.push(Owed {
        debtor: name,
        creditor: "Rivera",
        kind: :share,
        payers: joint.map(each => Text(each)) + [Text(name)],
        first_day: damages.interest_from.day_number() - day(0).day_number(),
        principal: shares[index] + changes[index],
      })
    }
  }

  @debts.sort_by(debt => debt.first_day)
}

fn Model.adds_interest_today(self) -> Bool {
  entry = @entry else return false
  (first, today) = (entry.date, day(@today))
  is_end_of_february = today.month == 2 and day(@today + 1).month == 3
  match @case.rules.add_interest {
    :at_entry => today == first
    :yearly => today >= first
      and today.month == first.month
      and (today.day == first.day or first.day == 29 and is_end_of_february)
    :never => false
  }
}

fn Model.add_interest(edit self) {
  for edit debt in @debts {
    debt.principal = debt.balance()
    debt.interest %= scale
  }
}

fn Model.todays_rate(self) -> Int {
  if @entry is some(entry) and entry.date <= day(@today) and entry.percent is some(percent) {
    return percent.units
  }

  in_force = @case.rates.filter(rate => rate.from <= day(@today)).max_by(rate => rate.from)
  in_force?.percent.units else panic("the generated rates start by day 0")
}

fn Model.pass_a_day(edit self) {
  rate = @todays_rate()
  refund_rate = @case.rules.refund_percent?.units else rate
  is_entered = @entry is some(entry) and entry.date <= day(@today)
  var kept: i128 = 0  // By the claimant, of today's interest.
  for edit debt in @debts {
    if debt.earns_interest and debt.first_day <= @today {
      earned = i128(debt.principal) * if debt.debtor == "Rivera" { refund_rate } else { rate }
      debt.interest += earned
      debt.earned += earned
      if debt.kind == :share { kept += earned }
      if debt.debtor == "Rivera" { kept -= earned }
      if not is_entered { debt.earned_before_entry = debt.earned }
    }
  }

  // Refunds that earn nothing of their own match the shares that earn today, the oldest first.
  earning = @debts.filter(debt => debt.kind == :share and debt.first_day <= @today)
  var unmatched = earning.sum(debt => debt.principal)
  for edit debt in @debts {
    if debt.debtor == "Rivera" and not debt.earns_interest {
      debt.interest += i128(min(debt.principal, max(unmatched, 0))) * rate
      unmatched -= debt.principal
    }
  }

  if @case.rules.refund_percent is not none { @give_up_interest(kept, rate, refund_rate) }
  @today += 1
}

// The claimant may keep a day's interest only on what it's still without. The rest brings one
// refund after another up to the shares' rate.
fn Model.give_up_interest(edit self, kept: i128, rate: Int, refund_rate: Int) {
  earning = @debts.filter(debt => debt.kind == :share and debt.first_day <= @today)
  held = @debts.filter(debt => debt.debtor == "Rivera").sum(debt => debt.principal)
  var excess = kept - i128(max(earning.sum(debt => debt.principal) - held, 0)) * rate
  for edit debt in @debts {
    if debt.debtor == "Rivera" and excess > 0 {
      extra = min(excess, i128(debt.principal) * (rate - refund_rate))
      debt.interest += extra
      excess -= extra
    }
  }
}

// The debts of one kind from one party to another, as far as `payer` is liable for them.
data Pick { payer: Text, debtor: Text, creditor: Text, kinds: List<Kind> }

fn Pick.has(self, debt: Owed) -> Bool {
  (debt.debtor, debt.creditor) == (@debtor, @creditor)
    and @kinds.has(debt.kind)
    and debt.payers.has(@payer)
}

fn own(debtor: Str, creditor: Str, kinds: [Kind] = Kind.all) -> Pick {
  Pick { payer: debtor, debtor, creditor, kinds: copy kinds }
}

fn Model.total(self, pick: Pick) -> Int {
  @debts.filter(debt => pick.has(debt)).sum(debt => debt.balance())
}

// Returns what's left over.
fn Model.pay(edit self, pick: Pick, cents: Int) -> Int {
  var left = cents
  for round in 0..2 {
    for edit debt in @debts {
      if not pick.has(debt) { continue }
      if (round == 0) == (@case.rules.apply_payments == :interest_first) {
        taken = min(left, Int(debt.interest / scale))
        debt.interest -= taken * scale
        left -= taken
      } else {
        taken = min(left, debt.principal)
        debt.principal -= taken
        left -= taken
      }
    }
  }

  left
}

fn Model.hand_over(edit self, from: Str, to: Str, cents: Int, kind: Kind) {
  principal = @pay(own(from, to), cents)
  for edit debt in @debts {
    if kind == :cover and debt.first_day == @today and own(to, from, [:cover]).has(debt) {
      debt.principal += principal
      return
    }
  }

  earns_interest = from != "Rivera"
    and if to == "Rivera" {
      @case.rules.refunds_earn_interest
    } else {
      @case.rules.reimbursements_earn_interest
    }

  @debts.push(Owed {
    debtor: to,
    creditor: from,
    kind,
    payers: [to],
    first_day: @today,
    principal,
    earns_interest,
  })
}

fn Model.prorate(self, cents: Int, picks: [Pick]) -> List<Int> {
  totals = picks.map(pick => @total(pick))
  divide(min(cents, totals.sum()), totals)
}

fn Model.pay_claimant(edit self, payer: Str, cents: Int) {
  var left = @replace_covers(payer, @pay_own_debts(payer, cents))
  left = @replace_covers(payer, @cover(payer, left))
  @hand_over(payer, "Rivera", left, :overpayment)
}

// This and the next two return what's left over.
fn Model.pay_own_debts(edit self, payer: Str, cents: Int) -> Int {
  @pay(own(payer, "Rivera", [:overpayment]), @pay(own(payer, "Rivera", [:share]), cents))
}

fn Model.cover(edit self, payer: Str, cents: Int) -> Int {
  var left = cents
  others = @case.defendants.map(name => Pick { ..own(name, "Rivera", [:share]), payer })
  for at, part in @prorate(cents, others) {
    left -= part - @pay(others[at], part)
    @hand_over(payer, others[at].debtor, part, :cover)
  }

  left
}

fn Model.replace_covers(edit self, payer: Str, cents: Int) -> Int {
  var left = cents
  names = @case.defendants
  portions = @prorate(cents, names.map(name => own(payer, name, [:cover])))
  for categories in Set.of(@joint_categories).keys().sorted_by(each => each.size) {
    group = List
      .filled_by(names.size, at => at)
      .filter(at => @joint_categories[at] == categories and portions[at] > 0)
    if group.is_empty() { continue }

    spare = group.map(at => @pay_own_debts(names[at], portions[at]))
    parts = divide(min(spare.sum(), @unpaid_shares(names[group[0]])), spare)
    var unused = Map<Int, Int>()
    for index, at in group {
      unused[at] = spare[index] - parts[index] + @cover(names[at], parts[index])
    }

    for at in group.sorted_by(each => names[each]) {
      rest = unused.get(at) else panic("is in the group")
      refund = if @unpaid_shares(payer) == 0 { rest } else { 0 }
      freed = portions[at] - rest + refund
      left -= freed - @pay(own(payer, names[at], [:cover]), freed)
      @hand_over(names[at], "Rivera", refund, :overpayment)
    }
  }

  left
}

fn Model.unpaid_shares(self, payer: Str) -> Int {
  @debts.filter(debt => debt.kind == :share and debt.payers.has(payer)).sum(debt => debt.balance())
}

fn modeled(case: Case, ruling: Ruling, as_of: Int) -> Model {
  var model = Model { case, entry: ruling.entry }
  model.enter_judgment(ruling)
  loop {
    if model.adds_interest_today() { model.add_interest() }
    for each in case.payments.filter(payment => payment.date == day(model.today)) {
      if each.to == "Rivera" {
        model.pay_claimant(each.from, each.amount.units)
      } else {
        model.hand_over(each.from, each.to, each.amount.units, :overpayment)
      }
    }

    if model.today == as_of { return model }
    model.pass_a_day()
  }
}

fn expect_same(outcome: Outcome, model: Model) {
  names = model.case.defendants
  shares = model.debts.filter(debt => debt.kind == :share)
  prejudgment = shares.sum(debt => debt.earned_before_entry / scale)
  expect outcome.prejudgment_interest.units == prejudgment
  expect outcome.post_judgment_interest.units
    == shares.sum(debt => debt.earned / scale) - prejudgment
  expect outcome.still_owed.units == names.sum(name => model.total(own(name, "Rivera")))
  expect outcome.must_return.units
    == names.sum(name => model.total(own("Rivera", name))) + model.surplus
  for at, name in names {
    position = outcome.positions[at]
    expect position.owes.units == model.total(own(name, "Rivera"))
    expect position.refund.units == model.total(own("Rivera", name))
    expect position.collectible.units
      == names.sum(other => model.total(Pick { ..own(other, "Rivera"), payer: name }))
    for other in names {
      listed = outcome.reimbursements.filter(each => each.from == name and each.to == other)
      expect listed.sum(each => each.amount.units) == model.total(own(name, other))
    }
  }
}

fn expect_to_match(case: Case, as_of: Int) {
  statement = recompute(case, day(as_of))
  expect_same(statement.revised, modeled(case, case.revised, as_of))
  expect_same(statement.original, modeled(case, case.original, as_of))
}

test "both rulings' outcomes match the model, to the cent" (seed: u64, days_later: u8) {
  expect_to_match(generated_case(seed), last_day + Int(days_later))
}

test "they match it where defendants cover one another's shares" (seed: u64, days_later: u8) {
  expect_to_match(covering_case(seed), last_day + Int(days_later))
}

test "they match it where a payment frees several defendants' money" (seed: u64, days_later: u8) {
  expect_to_match(freeing_case(seed), last_day + Int(days_later))
}

test "they match it where refunds earn only as the unpaid shares do" (seed: u64, days_later: u8) {
  expect_to_match(interest_free_refunds_case(seed), last_day + Int(days_later))
}

test "they match it where several refunds earn a percent of their own" (seed: u64, days_later: u8) {
  expect_to_match(refund_percent_case(seed), last_day + Int(days_later))
}
