// The cases that `validate` accepts, and what their entries mean. None of this is compiled, and
// none of it calls the code that it describes.
part of case

pub spec fn is_valid(case: Case, as_of: Date) -> Bool {
  has_valid_parties(case)
    and is_valid_ruling(case.original, case)
    and is_valid_ruling(case.revised, case)
    and has_valid_categories(case)
    and has_valid_payments(case, as_of)
    and is_countable(case.settlements.sum(settlement => settlement.amount.units))
    and has_valid_entries(case)
    and has_valid_rates(case)
}

pub spec fn is_defendant(party: Str, case: Case) -> Bool {
  any defendant in case.defendants { defendant == party }
}

pub spec fn is_party(party: Str, case: Case) -> Bool {
  party == case.claimant or is_defendant(party, case)
}

// Whether those are two different parties, each of them the claimant or a defendant.
pub spec fn are_two_parties(one: Str, other: Str, case: Case) -> Bool {
  one != other and is_party(one, case) and is_party(other, case)
}

spec fn is_released(party: Str, case: Case) -> Bool {
  any settlement in case.settlements { settlement.party == party }
}

// There's a defendant, and nobody is listed twice, in one role or in two.
pub spec fn has_valid_parties(case: Case) -> Bool {
  case.defendants.size > 0
    and case.defendants.all_distinct(defendant => defendant)
    and not is_defendant(case.claimant, case)
    and case.settlements.all_distinct(settlement => settlement.party)
    and (every settlement in case.settlements { not is_party(settlement.party, case) })
    and case.not_sued.all_distinct(name => name)
    and every name in case.not_sued { not is_party(name, case) and not is_released(name, case) }
}

pub spec fn is_valid_ruling(ruling: Ruling, case: Case) -> Bool {
  (every party, _ in ruling.fault {
    is_party(party, case) or is_released(party, case) or any name in case.not_sued { name == party }
  })
    and ruling.fault.values().sum(percent => percent.units) == money.whole
    and ruling.damages.all_distinct(damages => damages.category)
    and is_countable(ruling.damages.sum(damages => damages.amount.units))
}

spec fn has_valid_categories(case: Case) -> Bool {
  (every damages in case.original.damages { is_listed(damages.category, case.revised) })
    and every category, _ in case.rules.liability_by_category { is_listed(category, case.revised) }
}

spec fn is_listed(category: Str, ruling: Ruling) -> Bool {
  any damages in ruling.damages { damages.category == category }
}

pub spec fn has_valid_payments(case: Case, as_of: Date) -> Bool {
  (every payment in case.payments {
    are_two_parties(payment.from, payment.to, case) and payment.date <= as_of
  }) and is_countable(case.payments.sum(payment => payment.amount.units))
}

spec fn has_valid_entries(case: Case) -> Bool {
  if case.original.entry is some(original) {
    case.revised.entry is some(revised) and original.date <= revised.date
  } else {
    case.revised.entry is none and case.rules.add_interest is not :yearly
  }
}

spec fn has_valid_rates(case: Case) -> Bool {
  (case.rates.size > 0 or has_own_rate(case.original) and has_own_rate(case.revised))
    and case.rates.all_distinct(rate => rate.from)
    and (case.rules.refund_percent is none or case.rules.refunds_earn_interest)
}

spec fn has_own_rate(ruling: Ruling) -> Bool {
  ruling.entry is some(entry) and entry.percent is not none
}

// Whether a total is within a trillion.
spec fn is_countable(cents: Int) -> Bool { cents <= 100_000_000_000_000 }

// The case's rates, and from the entry date, the entry's percent in their place.
pub spec fn rates_under(case: Case, ruling: Ruling) -> [Rate] {
  opaque
  entry = ruling.entry else return case.rates
  percent = entry.percent else return case.rates
  case.rates.filter(rate => rate.from < entry.date) + [Rate { from: entry.date, percent }]
}

// Other claims take each day's rate from `rates_under`, so a slip there wouldn't break them.
pub proof fn entry_replaces_the_rates(case: Case, ruling: Ruling, day: Int) {
  claim rate_on(rates_under(case, ruling), day)
    == if ruling.entry is some(entry)
        and entry.percent is some(percent)
        and entry.date.day_number() <= day {
          percent.units
        } else {
          rate_on(case.rates, day)
        }

  entry = ruling.entry else return
  percent = entry.percent else return
  rates.last_rate_takes_over(case.rates, Rate { from: entry.date, percent }, day)
}

// The rates that a refund earns in its own right.
pub spec fn refund_rates_under(case: Case, ruling: Ruling) -> [Rate] {
  opaque
  if not case.rules.refunds_earn_interest { return [] }
  percent = case.rules.refund_percent else return rates_under(case, ruling)
  [Rate { from: first_date, percent }]
}

// Likewise for `refund_rates_under`, on every day of the calendar.
pub proof fn refund_percent_replaces_the_rates(case: Case, ruling: Ruling, day: Int) {
  require day >= first_day

  claim rate_on(refund_rates_under(case, ruling), day)
    == if not case.rules.refunds_earn_interest {
      0
    } else if case.rules.refund_percent is some(percent) {
      percent.units
    } else {
      rate_on(rates_under(case, ruling), day)
    }
}

// Whether the rules add unpaid interest to principal on that date.
pub spec fn is_addition_day(case: Case, ruling: Ruling, date: Date) -> Bool {
  opaque
  entry = ruling.entry else return false
  match case.rules.add_interest {
    :at_entry => date == entry.date
    :yearly => date.year >= entry.date.year and is_anniversary(date, entry.date)
    :never => false
  }
}

spec fn is_anniversary(date: Date, first: Date) -> Bool {
  is_leap_year = date.year % 4 == 0 and (date.year % 100 != 0 or date.year % 400 == 0)
  is_moved = first.month == 2 and first.day == 29 and not is_leap_year
  date.month == first.month and date.day == if is_moved { 28 } else { first.day }
}
