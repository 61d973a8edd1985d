// One sum that one party owes another, with its interest and what's been paid on it.
part debt_specs

import time { Date }
import ./calendar { days_before, first_day }
import ./money { Money, NonNegative }
import ./rates { Rate, Schedule, accrual_of, accrual_scale, follows_rates, rate_on, rates_between }

// Why a debt is owed.
pub type Basis =
  | share(category: Text)  // The ruling says so.
  | cover                  // The creditor paid part of the debtor's share.
  | overpayment            // The creditor paid the debtor more than it owed.

pub data Terms {
  debtor: Text,
  creditor: Text,
  basis: Basis,
  amount: NonNegative,
  interest_from: Date,
}

pub type Part = interest | principal

// What one payment took off one part of a debt.
pub data Credit { date: Date, payer: Text, part: Part, amount: NonNegative }

// Unpaid interest that became principal on that day, before any of the day's credits.
pub data Addition { date: Date, amount: NonNegative }

pub type Debt {
  pub readonly terms: Terms,
  pub readonly schedule: Frozen<Schedule>,  // The rates that it earns in its own right.
  pub readonly as_of: Date,
  pub readonly credits: List<Credit> = [],
  pub readonly additions: List<Addition> = [],
  pub readonly interest: Money = 0,  // All that it has earned by `as_of`, paid, added or neither.
  pub readonly interest_paid: Money = 0,
  pub readonly interest_added: Money = 0,  // Once it's added, it's due and paid as principal.
  pub readonly principal_paid: Money = 0,

  // The unrounded interest on the principal that's been paid, less what the added principal would
  // have earned before it was added.
  stopped: i128 = 0,
  top_ups: i128 = 0,  // The unrounded interest that it has had from `top_up`.
}
  // Nobody pays more than is due, and no cent of interest is added twice, or both added and paid.
  claim 0 <= @principal_paid.units <= @terms.amount.units + @interest_added.units
  claim @interest_paid >= 0 and @interest_added >= 0
  claim @interest_paid.units + @interest_added.units <= @interest.units
  claim @principal_paid.units == @credits.sum(credit => paid_toward(credit, :principal))
  claim @interest_paid.units == @credits.sum(credit => paid_toward(credit, :interest))
  claim @interest_added.units == @additions.sum(addition => addition.amount.units)
  claim every credit in @credits { credit.date <= @as_of }
  claim every addition in @additions { addition.date <= @as_of }
  claim is_never_overpaid(@terms.amount.units, @credits, @additions)

  // Principal that's been paid earns interest up to the day it was paid, and only the rest earns
  // after that. Added interest earns from the day it was added. The total is rounded down once, so
  // rounding never favors the creditor.
  claim @stopped
    == @credits.sum(credit => {
      paid_toward(credit, :principal) * accrual_of(@schedule, @terms.interest_from, credit.date)
    })
      - @additions.sum(addition => {
        addition.amount.units * accrual_of(@schedule, @terms.interest_from, addition.date)
      })
  claim @interest.units
    == (
      @top_ups + @stopped
        + (@terms.amount.units + @interest_added.units - @principal_paid.units) * accrual_of(
          @schedule, @terms.interest_from, @as_of,
        )
    ) / accrual_scale

  claim @top_ups >= 0
  claim if rates.is_interest_free(@schedule) {
    @stopped == 0 and @interest.units == @top_ups / accrual_scale
  }

pub spec fn paid_toward(credit: Credit, part: Part) -> Int {
  if credit.part == part { credit.amount.units } else { 0 }
}

// Returns a debt on which nothing has been paid by `as_of`.
internal fn Debt.new(take terms: Terms, take schedule: Frozen<Schedule>, as_of: Date) -> Debt {
  claim result.terms == terms and result.as_of == as_of and result.credits.is_empty()
  claim top_ups_of(result) == 0 and result.additions.is_empty()

  interest = to_cents(exact_interest(terms.amount, schedule, terms.interest_from, as_of))
  Debt { terms, schedule, as_of, interest }
}

fn exact_interest(principal: Money, schedule: Schedule, from: Date, until: Date) -> i128 {
  i128(principal.units) * schedule.accrual(from, until)
}

fn to_cents(exact: i128) -> Money { Money.units(Int(exact / accrual_scale)) }

pub fn Debt.due(self, part: Part) -> Money {
  match part {
    :interest => @interest - @interest_added - @interest_paid
    :principal => @terms.amount + @interest_added - @principal_paid
  }
}

pub fn Debt.paid(self) -> Money { @principal_paid + @interest_paid }

pub fn Debt.balance(self) -> Money { @due(:principal) + @due(:interest) }

fn Debt.exact_interest_on(self, date: Date) -> i128 {
  @top_ups + @stopped + exact_interest(@due(:principal), @schedule, @terms.interest_from, date)
}

fn Debt.interest_on(self, date: Date) -> Money { to_cents(@exact_interest_on(date)) }

// All that the schedule had given it by an earlier date, paid or not, if no interest was added
// before then.
internal fn Debt.interest_by(self, date: Date) -> Money {
  require date <= @as_of and @additions.all(addition => addition.date >= date)

  claim result.units == simple_interest_by(self, date)

  start = @terms.interest_from
  saved = @credits.sum(credit => match credit.part {
    :principal => exact_interest(credit.amount, @schedule, max(start, credit.date), date)
    :interest => 0
  })

  to_cents(exact_interest(@terms.amount, @schedule, start, date) - saved)
}

// What the balance will be on a later date, if nothing more is paid.
internal fn Debt.balance_on(self, date: Date) -> Money {
  require date >= @as_of

  claim result.units == payoff(self, date)

  @terms.amount + @interest_on(date) - @paid()
}

// Brings the interest up to a later date.
internal fn Debt.advance(edit self, date: Date) {
  require date >= @as_of

  claim @as_of == date and @terms == old @terms and @credits == old @credits
  claim if date == old @as_of or is_paid_off(old self) { @interest == old @interest }
  claim payoff(self, date) == payoff(old self, date)
  claim top_ups_of(self) == top_ups_of(old self) and @additions == old @additions

  proof rates.accrual_grows(@schedule, @terms.interest_from, @as_of, date)
  @interest = @interest_on(date)
  @as_of = date
}

// Adds to the amount that's owed, before any day of interest has run.
internal fn Debt.enlarge(edit self, amount: NonNegative) {
  require @as_of <= @terms.interest_from

  claim @terms.amount.units == (old @terms).amount.units + amount.units
  claim has_same_past(self, old self, @terms.interest_from)

  @terms.amount += amount
}

// Adds interest that the schedule doesn't give. It's unrounded, in cents times `accrual_scale`.
internal fn Debt.top_up(edit self, exact: i128) {
  require exact >= 0

  claim top_ups_of(self) == top_ups_of(old self) + exact
  claim has_only_earned(self, old self)

  @interest = to_cents(@exact_interest_on(@as_of) + exact)
  @top_ups += exact
}

// Makes its unpaid interest principal, from the day `as_of`. A fraction of a cent stays interest.
internal fn Debt.add_interest(edit self) {
  claim payoff(self, @as_of) == payoff(old self, @as_of) and unpaid_interest(self) == 0
  claim has_only_added(self, old self)

  amount = @due(:interest)
  if amount == 0 { return }

  @interest_added += amount
  @stopped -= exact_interest(amount, @schedule, @terms.interest_from, @as_of)
  @additions.push(Addition { date: @as_of, amount })
}

// Takes as much of `offered` as is due on that part, on the day `as_of`, and returns what it took.
internal fn Debt.pay(edit self, payer: Str, part: Part, offered: NonNegative) -> NonNegative {
  claim result == min(offered, (old self).due(part))
  claim @principal_paid.units + @interest_paid.units
    == (old @principal_paid).units + (old @interest_paid).units + result.units
  claim @terms == old @terms and @as_of == old @as_of and @interest == old @interest
  claim payoff(self, @as_of) == payoff(old self, @as_of) - result.units
  claim has_same_past(self, old self, @as_of)
  claim @credits
    == if result == 0 {
      old @credits
    } else {
      old @credits + [Credit { date: @as_of, payer, part, amount: result }]
    }

  claim every date: Date {
    credited_on(self, date)
      == credited_on(old self, date) + if date == @as_of { result.units } else { 0 }
  }

  amount = min(offered, @due(part))
  if amount == 0 { return 0 }

  match part {
    :interest => @interest_paid += amount
    :principal => {
      @principal_paid += amount
      @stopped += exact_interest(amount, @schedule, @terms.interest_from, @as_of)
    }
  }

  @credits.push(Credit { date: @as_of, payer, part, amount })
  amount
}
