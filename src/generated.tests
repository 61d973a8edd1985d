// Makes varied cases from a seed. Payments are about as large as the shares, and fall on a few
// days, so that partial payments, overpayments and ties all come up.
import random { Rng }
import ./case {
  Case, Damages, Liability, PaymentOrder, Rules, Ruling, Settlement, SettlementCredit,
}
import ./money { Amount, Money, Percent, Percentage }
import ./rates { Rate }
import ./samples { day, payment }

// No payment is later than this day.
pub const last_day = 400

const litigants: List<Text> = ["Rivera", "City", "Acme", "Bolt"]

pub fn generated_case(seed: i128) -> Case {
  var rng = random.new(seed)
  scale = pick(edit rng, [30, 100_000, 1_000_000_000_000])
  settlers: List<Text> = pick(edit rng, [[], ["Dunn"], ["Dunn", "Eads"]])
  var case = Case {
    claimant: "Rivera",
    defendants: ["City", "Acme", "Bolt"],
    original: any_ruling(edit rng, scale, litigants + settlers),
    revised: any_ruling(edit rng, scale, litigants + settlers),
    rates: [],
    rules: any_rules(edit rng),
  }

  for party in settlers {
    limit = pick(edit rng, [scale / 10, scale])
    case.settlements.push(Settlement { party, amount: any_amount(edit rng, limit) })
  }

  for start in [150, 0, 201] {
    case.rates.push(Rate { from: day(start), percent: Percentage.units(rng.below(300_000)) })
  }

  for _ in 0..rng.below(8) {
    from = pick(edit rng, litigants)
    to = pick(edit rng, litigants + List.filled(4, Text("Rivera")))
    amount = any_amount(edit rng, scale)
    if from != to {
      case.payments.push(payment(any_day(edit rng), from, to, amount))
    }
  }

  case
}

fn pick<T: Copy + Owned>(edit rng: Rng, choices: [T]) -> T { choices[rng.below(choices.size)] }

fn any_amount(edit rng: Rng, limit: Int) -> Amount { Money.units(rng.below(limit)) }

fn any_day(edit rng: Rng) -> Int { rng.below(5) * last_day / 4 }

fn any_ruling(edit rng: Rng, scale: Int, parties: [Text]) -> Ruling {
  var ruling = Ruling { damages: [], fault: Map() }
  for category in ["medical", "wages", "pain"] {
    amount = if rng.below(6) == 0 { 0 } else { any_amount(edit rng, scale) }
    ruling.damages.push(Damages { category, amount, interest_from: day(any_day(edit rng)) })
  }

  step = pick(edit rng, [1, money.whole / 4])
  var left = money.whole
  for party in parties {
    fault = rng.below(left / 2 / step + 1) * step
    ruling.fault[party] = Percentage.units(fault)
    left -= fault
  }

  last = pick(edit rng, parties)
  ruling.fault[last] = ruling.fault_of(last) + Percentage.units(left)
  ruling
}

fn any_rules(edit rng: Rng) -> Rules {
  liabilities = [Liability.several, :joint, :joint_above(25), :joint_at_least(25)]
  Rules {
    liability: pick(edit rng, liabilities),
    liability_by_category: Map.of_pairs([("pain", pick(edit rng, liabilities))]),
    settlement_credit: pick(edit rng, SettlementCredit.all),
    apply_payments: pick(edit rng, PaymentOrder.all),
    refunds_earn_interest: rng.below(2) == 0,
    reimbursements_earn_interest: rng.below(2) == 0,
  }
}
