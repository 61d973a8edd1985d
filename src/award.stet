// Divides a ruling's damages among the defendants, under the local rules.
import ./case { Case, Damages, Liability, Rules, Ruling, SettlementCredit }
import ./money { Money, NonNegative, Percent, is_within_share, whole }

// One defendant's part of one category of damages.
pub data Share {
  defendant: Text,
  fault: Percent,
  is_joint: Bool,  // Whether it can be made to pay the category's other shares too.
  amount: NonNegative,
}

pub type Category {
  pub readonly damages: Damages,
  pub readonly claimant_share: NonNegative,     // What the claimant's own fault takes off.
  pub readonly settlement_credit: NonNegative,  // What the settlements take off.
  pub readonly not_sued_share: NonNegative,     // What the claimant bears for parties not sued.
  pub readonly shares: List<Share>,             // In the order of the case's defendants.
}
  claim @claimant_share.units + @settlement_credit.units + @not_sued_share.units + total_of(@shares)
    == @damages.amount.units

  // A defendant that's liable only for its own share has no more than its fault's part.
  claim every share in @shares {
    share.is_joint or is_within_share(share.amount, @damages.amount, share.fault.units, whole)
  }

pub spec fn total_of(shares: [Share]) -> Int { shares.sum(share => share.amount.units) }

pub spec fn judgment_in(categories: [Category]) -> Int {
  categories.sum(category => total_of(category.shares))
}

pub data Award {
  categories: List<Category>,
  settled: Money,             // All that the settlements paid.
  settlement_surplus: Money,  // The part of that which is above the whole award.
}

// The damages, less what the claimant's own fault takes off.
pub fn Category.net_award(self) -> Money { @damages.amount - @claimant_share }

// Joint liability as the claims state it: the fault reaches the least that the category's rule
// asks for. This doesn't call `is_jointly_liable`, or a slip there would change the rule too.
pub spec fn meets_joint_rule(rules: Rules, category: Str, fault: Percent) -> Bool {
  var rule = rules.liability
  if rules.liability_by_category.get(category) is some(exception) { rule = exception }
  fault.units >= match rule {
    :several => whole + 1
    :joint => 1
    :joint_above(threshold) => threshold.units + 1
    :joint_at_least(threshold) => max(threshold.units, 1)
  }
}

pub fn is_jointly_liable(rules: Rules, category: Str, fault: Percent) -> Bool {
  claim result == meets_joint_rule(rules, category, fault)

  // A defendant that the ruling clears is liable for nothing, whatever the rules say.
  claim if fault == 0 { not result }
  claim if (rules.liability_by_category.get(category) else rules.liability) is :several {
    not result
  }

  fault > 0 and match rules.liability_by_category.get(category) else rules.liability {
    :several => false
    :joint => true
    :joint_above(threshold) => fault > threshold
    :joint_at_least(threshold) => fault >= threshold
  }
}

// Whether the category takes off the claimant's fault, and has each defendant's fault and
// liability.
pub spec fn follows_ruling(category: Category, case: Case, ruling: Ruling) -> Bool {
  others_fault = whole - ruling.fault_of(case.claimant).units
  is_within_share(category.net_award(), category.damages.amount, others_fault, whole)
    and category.shares.size == case.defendants.size
    and every at, share in category.shares {
      share.defendant == case.defendants[at]
        and share.fault == ruling.fault_of(share.defendant)
        and share.is_joint == meets_joint_rule(case.rules, category.damages.category, share.fault)
    }
}

pub spec fn is_award_of(award: Award, case: Case, ruling: Ruling) -> Bool {
  award.categories.size == ruling.damages.size and every at, category in award.categories {
    category.damages == ruling.damages[at] and follows_ruling(category, case, ruling)
  }
}

// Whether nothing comes off the damages but the claimant's fault, that of the parties not sued, and
// the settling parties' fault or their money.
pub spec fn takes_off_no_more(award: Award, case: Case, ruling: Ruling) -> Bool {
  every category in award.categories {
    takes_off_claimant_fault(category, case, ruling)
      and takes_off_not_sued_fault(category, case, ruling)
      and is_for_settlements(category.settlement_credit.units, category, award, case, ruling)
  }
}

// Wherever a defendant is jointly liable, the defendants owe all that the claimant didn't release.
pub spec fn owes_all_not_released(award: Award, case: Case, ruling: Ruling) -> Bool {
  every category in award.categories {
    if any defendant in case.defendants {
      meets_joint_rule(case.rules, category.damages.category, ruling.fault_of(defendant))
    } {
      is_for_settlements(
        category.net_award().units - total_of(category.shares),
        category,
        award,
        case,
        ruling,
      )
    }
  }
}

// Whether the settling parties' fault or their money accounts for that much of the category. That
// money is spread over the categories in proportion to what each awards.
spec fn is_for_settlements(
  cents: Int,
  category: Category,
  award: Award,
  case: Case,
  ruling: Ruling,
) -> Bool {
  settled = case.settlements.sum(settlement => settlement.amount.units)
  total = award.categories.sum(each => each.net_award().units)
  is_within_settled_fault(cents, category, case, ruling)
    or (cents - 1) * total < settled * category.net_award().units
}

spec fn takes_off_claimant_fault(category: Category, case: Case, ruling: Ruling) -> Bool {
  fault = ruling.fault_of(case.claimant).units
  is_within_share(category.claimant_share, category.damages.amount, fault, whole)
}

spec fn takes_off_not_sued_fault(category: Category, case: Case, ruling: Ruling) -> Bool {
  fault = case.not_sued.sum(party => ruling.fault_of(party).units)
  is_within_share(category.not_sued_share, category.damages.amount, fault, whole)
}

spec fn is_within_settled_fault(
  cents: Int,
  category: Category,
  case: Case,
  ruling: Ruling,
) -> Bool {
  fault = whole
    - ruling.fault_of(case.claimant).units
    - case.defendants.sum(defendant => ruling.fault_of(defendant).units)
    - case.not_sued.sum(party => ruling.fault_of(party).units)
  (cents - 1) * whole < category.damages.amount.units * fault
}

// The case has to be valid, and the ruling one of its two.
internal fn Award.new(case: Case, ruling: Ruling) -> Award {
  claim is_award_of(result, case, ruling)
  claim takes_off_no_more(result, case, ruling)
  claim owes_all_not_released(result, case, ruling)

  // The shares, together with the settlement money that the claimant keeps, are within the award.
  claim result.settled.units == case.settlements.sum(settlement => settlement.amount.units)
  claim result.settlement_surplus.units
    == max(result.settled.units - result.categories.sum(category => category.net_award().units), 0)
  claim judgment_in(result.categories) + result.settled.units - result.settlement_surplus.units
    <= result.categories.sum(category => category.net_award().units)

  var categories = ruling.damages.map(damages => divide_by_fault(case, ruling, damages))
  settled = Money.units(case.settlements.sum(settlement => settlement.amount.units))
  paid = money.spread(settled, categories.map(category => category.net_award()))
  spec by_fault = categories
  for at, edit category in categories {
    invariant categories.size == by_fault.size and every index, each in categories {
      each.net_award() == by_fault[index].net_award()
        and (index >= at or each.settlement_credit >= paid[index])
    }

    invariant every index, each in categories {
      each.damages == by_fault[index].damages
        and each.claimant_share == by_fault[index].claimant_share
        and each.settlement_credit <= max(paid[index], by_fault[index].settlement_credit)
        and each.not_sued_share <= by_fault[index].not_sued_share
        and (index >= at or each.not_sued_share == 0 or not each.has_joint_share())
    }

    category.credit_settlements(paid[at])
    category.charge_jointly_liable(paid[at], case.rules.settlement_credit)
  }

  prove every at, category in categories {
    total_of(category.shares) + paid[at].units <= category.net_award().units
  }

  prove judgment_in(categories) + paid.sum(part => part.units)
    <= categories.sum(category => category.net_award().units)
  Award { categories, settled, settlement_surplus: settled - paid.sum() }
}

fn divide_by_fault(case: Case, ruling: Ruling, damages: Damages) -> Category {
  claim result.damages == damages and follows_ruling(result, case, ruling)
  claim takes_off_claimant_fault(result, case, ruling)
    and takes_off_not_sued_fault(result, case, ruling)
    and is_within_settled_fault(result.settlement_credit.units, result, case, ruling)

  claimant_fault = ruling.fault_of(case.claimant).units
  defendant_faults = case.defendants.map(defendant => ruling.fault_of(defendant).units)
  not_sued_fault = case.not_sued.sum(party => ruling.fault_of(party).units)
  settled_fault = whole - claimant_fault - not_sued_fault - defendant_faults.sum()

  // The defendants come last, so that a tie over an odd cent doesn't go against them.
  faults = [claimant_fault, settled_fault, not_sued_fault] + defendant_faults
  prove faults.sum() == whole
  parts = money.split(damages.amount, faults)
  shares = List.filled_by(case.defendants.size, at => {
    defendant = case.defendants[at]
    fault = ruling.fault_of(defendant)
    is_joint = is_jointly_liable(case.rules, damages.category, fault)
    Share { defendant, fault, is_joint, amount: parts[at + 3] }
  })

  prove parts.sum(part => part.units)
    == parts[0].units + parts[1].units + parts[2].units + parts[3..].sum(part => part.units)
  prove total_of(shares) == parts[3..].sum(part => part.units)
  Category {
    damages,
    claimant_share: parts[0],
    settlement_credit: parts[1],
    not_sued_share: parts[2],
    shares,
  }
}

fn Category.has_joint_share(self) -> Bool { @shares.any(share => share.is_joint) }

// Until this is called, the credit is the settling parties' share of the fault. `paid` is the part
// of their money that goes to this category. What's above that share is credited under either rule,
// or the claimant would collect more than the award.
fn Category.credit_settlements(edit self, paid: NonNegative) {
  require paid <= @net_award()

  claim @settlement_credit == max(paid, old @settlement_credit)
  claim @not_sued_share <= old @not_sued_share and has_same_liability(self, old self)

  if paid <= @settlement_credit { return }

  excess = paid - @settlement_credit
  for_not_sued = min(excess, @not_sued_share)
  cuts = money.spread(excess - for_not_sued, @shares.map(share => share.amount))
  for at, edit share in @shares { share.amount -= cuts[at] }
  @not_sued_share -= for_not_sued
  @settlement_credit = paid
}

// If any defendants are jointly liable, adds to their shares what's left of the part of the parties
// not sued, and under `amount_paid`, what the settlements fell short by.
fn Category.charge_jointly_liable(edit self, paid: NonNegative, rule: SettlementCredit) {
  require paid <= @settlement_credit

  claim paid <= @settlement_credit <= old @settlement_credit
  claim @not_sued_share == if @has_joint_share() { 0 } else { old @not_sued_share }
  claim has_same_liability(self, old self)

  if not @has_joint_share() { return }

  gap = if rule is :amount_paid { @settlement_credit - paid } else { 0 }
  weights = @shares.map(share => if share.is_joint { share.fault.units } else { 0 })
  additions = money.split(@not_sued_share + gap, weights)
  for at, edit share in @shares { share.amount += additions[at] }
  @not_sued_share = 0
  @settlement_credit -= gap
}

// Whether the only change is to how the net award is divided.
spec fn has_same_liability(after: Category, before: Category) -> Bool {
  after.damages == before.damages
    and after.claimant_share == before.claimant_share
    and after.shares.size == before.shares.size
    and every at, share in after.shares {
      share == Share { ..before.shares[at], amount: share.amount }
    }
}
