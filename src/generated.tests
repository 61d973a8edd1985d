// Makes varied cases from a seed. Each case first draws its own sizes, days and scale of amounts.
// Few days and small amounts bring up ties, and many days bring up interest between payments.
import random { Rng }
import ./case {
  AddInterest, Case, Damages, Entry, Liability, Name, PaymentOrder, Rules, Ruling, Settlement,
  SettlementCredit,
}
import /judgment { Outcome, recompute }
import ./money { Amount, Money, Percent, Percentage, whole }
import ./rates { Rate }
import ./samples { day, payment }

// No payment is later than this day.
pub const last_day = 400

// The outcome under the revised ruling.
pub fn outcome_on(case: Case, on: Int = last_day) -> Outcome { recompute(case, day(on)).revised }

const all_defendants: List<Text> = ["City", "Acme", "Bolt", "Crane", "Delta", "Ember", "Flint"]
const all_categories: List<Text> = ["medical", "wages", "pain", "property", "care", "costs"]

// What a case draws its amounts and dates from.
type Dice { rng: Rng, scale: Int, days: List<Int> }

pub fn generated_case(seed: i128) -> Case {
  var dice = Dice.new(seed)
  defendants = dice.some_of(all_defendants, at_least: 1)
  categories = dice.some_of(all_categories)
  litigants = defendants + [Text("Rivera")]
  settlers: List<Text> = dice.pick([[], [], ["Dunn"], ["Dunn", "Eads"], ["Dunn", "Eads", "Ford"]])
  not_sued: List<Text> = dice.pick([[], [], ["Driver"], ["Driver", "Owner"]])
  original_categories = if dice.below(3) == 0 { dice.some_of(categories) } else { categories }
  original = dice.ruling(original_categories, litigants + settlers + not_sued)
  revised = dice.ruling(categories, litigants + settlers + not_sued)
  var case = Case {
    claimant: "Rivera",
    defendants: defendants.map(name => Name(name)),
    not_sued: not_sued.map(name => Name(name)),
    original,
    revised,
    rates: dice.rates(),
    rules: dice.rules(revised),
  }

  for party in settlers {
    limit = dice.pick([1, dice.scale / 10, dice.scale])
    case.settlements.push(Settlement { party, amount: dice.amount(limit) })
  }

  most_payments = dice.pick([3, 8, 30])
  for _ in 0..dice.below(most_payments) {
    from = dice.pick(litigants)
    to = if dice.below(2) == 0 { Text("Rivera") } else { dice.pick(litigants) }
    limit = dice.pick([dice.scale / 10, dice.scale, dice.scale])
    amount = dice.amount(limit)
    if from != to { case.payments.push(payment(dice.day(), from, to, amount)) }
  }

  dice.enter(edit case)
  dice.give_refund_percent(edit case)
  case
}

// Few cases from `generated_case` have a defendant pay after another has covered its share. These
// are drawn so that most do, often with defendants that are jointly liable for different
// categories.
pub fn covering_case(seed: i128) -> Case {
  var dice = Dice.new(seed)
  defendants = dice.some_of(all_defendants, at_least: 3)
  revised = dice.ruling(dice.some_of(all_categories, at_least: 2), defendants)
  var case = Case {
    claimant: "Rivera",
    defendants: defendants.map(name => Name(name)),
    original: dice.ruling(revised.damages.map(damages => Text(damages.category)), defendants),
    revised,
    rates: dice.rates(),
    rules: Rules { ..dice.rules(revised), liability: :joint, liability_by_category: Map() },
  }

  for damages in revised.damages[1..] {
    threshold = revised.fault_of(dice.pick(defendants))
    case.rules.liability_by_category[damages.category] = :joint_at_least(threshold)
  }

  total = revised.damages.sum(damages => damages.amount.units)
  for _ in 0..dice.pick([1, 2, 4, 12]) {
    (from, to) = (dice.pick(defendants), dice.pick(defendants))
    amount = dice.amount(total / dice.pick([1, 2, 4]) + 1)
    on = dice.day()
    case.payments.push(payment(on, from, "Rivera", amount))

    // The claimant may hand some back, and one defendant may pay another directly.
    smaller = dice.amount(amount.units / 4 + 1)
    if dice.below(2) == 0 { case.payments.push(payment(on, "Rivera", from, smaller)) }
    if dice.below(4) == 0 and from != to {
      case.payments.push(payment(dice.day(), from, to, smaller))
    }
  }

  dice.enter(edit case)
  dice.give_refund_percent(edit case)
  case
}

// Few of those have several refunds at once that earn only as the unpaid shares do. These often do,
// since nobody is jointly liable for the first category.
pub fn interest_free_refunds_case(seed: i128) -> Case {
  var case = covering_case(seed)
  case.rules.liability = :several
  case.rules.refunds_earn_interest = false
  case.rules.refund_percent = none
  case
}

// The same, but the refunds have a percent of their own, which is often below the shares'.
pub fn refund_percent_case(seed: i128) -> Case {
  var case = interest_free_refunds_case(seed), dice = Dice.new(seed + 1)
  case.rules.refunds_earn_interest = true
  case.rules.refund_percent = Percentage.units(dice.percent().units / dice.pick([1, 3, 10]))
  case
}

// Few of those have one payment free the money of several defendants. Here most do, since the
// defendants tend to pay more than their shares, and those least at fault pay first.
pub fn freeing_case(seed: i128) -> Case {
  var case = covering_case(seed), dice = Dice.new(seed + 1)
  total = case.revised.damages.sum(damages => damages.amount.units)
  case.payments.retain(each => each.to != "Rivera")
  days = case.defendants.map(_ => dice.day()).sorted()
  for at, name in case.defendants.sorted_by(name => case.revised.fault_of(name)) {
    share = total * case.revised.fault_of(name).units / whole
    amount = Money.units(share / 2) + dice.amount(2 * share + 1)
    case.payments.push(payment(days[at], name, "Rivera", amount))
  }

  case
}

fn Dice.new(seed: i128) -> Dice {
  var dice = Dice { rng: random.new(seed), scale: 0, days: [0, last_day] }
  dice.scale = dice.pick([30, 100_000, 1_000_000_000_000])
  for _ in 0..dice.pick([0, 2, 20]) {
    // The next day too, to show a slip of one day.
    first = dice.below(last_day)
    dice.days += [first, first + 1]
  }

  dice
}

fn Dice.below(edit self, limit: Int) -> Int { @rng.below(limit) }

fn Dice.pick<T: Copy + Owned>(edit self, choices: [T]) -> T { choices[@below(choices.size)] }

// Returns some of the names, in any order.
fn Dice.some_of(edit self, names: [Text], at_least: Int = 0) -> List<Text> {
  var shuffled = copy names
  @rng.shuffle(edit shuffled)
  shuffled.truncate(at_least + @below(names.size - at_least + 1))
  shuffled
}

fn Dice.amount(edit self, limit: Int) -> Amount { Money.units(@below(limit)) }

fn Dice.day(edit self) -> Int { @days[@below(@days.size)] }

// The first rate is in force by day 0, so that no case is refused.
fn Dice.rates(edit self) -> List<Rate> {
  var starts: List<Int> = [@pick([0, -30])]
  for _ in 0..@below(6) { starts.push_unique(@day() + @below(2)) }
  @rng.shuffle(edit starts)
  starts.map(start => Rate { from: day(start), percent: @percent() })
}

fn Dice.percent(edit self) -> Percent {
  usual = @below(300_000)
  Percentage.units(@pick([0, whole, usual, usual, usual]))
}

// Gives two cases in three their entries. Those, or their anniversaries, often fall on a day when
// something else happens. Day -1402 is 2020-02-29.
fn Dice.enter(edit self, edit case: Case) {
  if @below(3) == 0 { return }

  paid_on = case.payments.map(each => each.date.day_number() - day(0).day_number())
  var entries = List.filled_by(2, _ => {
    (busy, any_day) = (@pick(paid_on + [@day()]), @below(last_day + 300))
    on = @pick([busy, busy, busy - 365, busy - 366, any_day, @pick([any_day, -1402])])
    Entry { date: day(on), percent: if @below(2) == 0 { @percent() } else { none } }
  })

  entries.sort_by(entry => entry.date)
  case.original.entry = entries[0]
  case.revised.entry = @pick(entries)
  case.rules.add_interest = @pick(AddInterest.all)
}

// It may tie with one of the rates.
fn Dice.give_refund_percent(edit self, edit case: Case) {
  if not case.rules.refunds_earn_interest or @below(2) == 0 { return }
  case.rules.refund_percent = if @below(4) == 0 { @pick(case.rates).percent } else { @percent() }
}

fn Dice.ruling(edit self, categories: [Text], parties: [Text]) -> Ruling {
  var ruling = Ruling { damages: [], fault: Map() }
  for category in categories {
    amount = if @below(6) == 0 { 0 } else { @amount(@scale) }
    start = if @below(10) == 0 { last_day + @below(300) } else { @day() }
    ruling.damages.push(Damages { category, amount, interest_from: day(start) })
  }

  step = @pick([1, whole / 20, whole / 4])
  var left = whole
  for party in parties {
    fault = @below(left / 2 / step + 1) * step
    if fault > 0 or @below(2) == 0 { add_fault(edit ruling, party, fault) }
    left -= fault
  }

  add_fault(edit ruling, @pick(parties), left)
  ruling
}

fn add_fault(edit ruling: Ruling, party: Str, units: Int) {
  ruling.fault[party] = ruling.fault_of(party) + Percentage.units(units)
}

// A threshold is some party's fault, or the least step to either side of it.
fn Dice.liability(edit self, ruling: Ruling) -> Liability {
  units = @pick(ruling.fault.values()).units + @pick([-1, 0, 0, 1])
  threshold = Percentage.units(units.clamp(0, whole))
  @pick([Liability.several, :joint, :joint_above(threshold), :joint_at_least(threshold)])
}

fn Dice.rules(edit self, ruling: Ruling) -> Rules {
  exceptions = @some_of(ruling.damages.map(damages => Text(damages.category)))
  Rules {
    liability: @liability(ruling),
    liability_by_category: Map.of(exceptions, category => (category, @liability(ruling))),
    settlement_credit: @pick(SettlementCredit.all),
    apply_payments: @pick(PaymentOrder.all),
    refunds_earn_interest: @below(2) == 0,
    reimbursements_earn_interest: @below(2) == 0,
  }
}
