// What the attorney supplies, and the checks that it has to pass.
part case_specs

import json { Json }
import time { Date }
import ./calendar { first_date, first_day }
import ./money { Amount, Money, Percent, Percentage }
import ./rates { Rate, rate_on }

pub type Name = Text where not it.is_blank(), "can't be blank"

pub data Case {
  claimant: Name,
  defendants: List<Name>,
  not_sued: List<Name> = [],  // Those who may be at fault, but were neither sued nor released.
  original: Ruling,
  revised: Ruling,
  settlements: List<Settlement> = [],
  payments: List<Payment> = [],
  rates: List<Rate>,
  rules: Rules,
}

// A party that `fault` leaves out has none.
pub data Ruling { damages: List<Damages>, fault: Map<Text, Percent>, entry: Entry? = none }

// When a ruling's post-judgment interest starts, and any yearly rate that replaces the case's then.
pub data Entry { date: Date, percent: Percent? = none }

// One category of damages, before anything is taken off for fault or settlements.
pub data Damages { category: Name, amount: Amount, interest_from: Date }

// What a party that's no longer a defendant paid to be released before the judgment.
pub data Settlement { party: Name, amount: Amount }

// Money that passed between the claimant and a defendant, or between two defendants.
pub data Payment { date: Date, from: Name, to: Name, amount: Amount }

pub data Rules {
  liability: Liability,
  liability_by_category: Map<Text, Liability> = Map(),  // Exceptions to `liability`.
  settlement_credit: SettlementCredit,
  apply_payments: PaymentOrder = :interest_first,
  add_interest: AddInterest = :at_entry,

  // On what the claimant must return. If not, that earns only as far as unpaid shares are earning.
  refunds_earn_interest: Bool = true,

  // The yearly rate on that, in place of the ruling's. It earns more only on a day when the
  // claimant would otherwise keep interest on money that it holds.
  refund_percent: Percent? = none,
  reimbursements_earn_interest: Bool = true,  // On what defendants owe one another.
}

// Says when a defendant can be made to pay the other defendants' shares as well as its own.
pub type Liability =
  | several                  // Never.
  | joint                    // If it has any fault.
  | joint_above(Percent)     // If its fault is more than this.
  | joint_at_least(Percent)  // If its fault is this or more.

// Says who bears the gap when a party settled for less than its share of the fault.
pub type SettlementCredit =
  | amount_paid  // The defendants that are jointly liable do, if there are any.
  | fault_share  // The claimant does.

pub type PaymentOrder = interest_first | principal_first

// Says when unpaid interest is added to principal, under a ruling that has an entry.
pub type AddInterest =
  | at_entry  // On the entry date.
  | yearly    // Then, and on each anniversary. February 29's is February 28 in other years.
  | never

Case is Json
Rules is Json

pub fn Ruling.fault_of(self, party: Str) -> Percent {
  // Other claims call this too, so a slip here wouldn't break them.
  claim if @fault.get(party) is some(percent) { result == percent } else { result == 0 }

  @fault.get(party) else 0
}

pub fn Ruling.awards(self, category: Str) -> Bool {
  @damages.any(damages => damages.category == category)
}

fn Ruling.entry_rate(self) -> Rate? {
  entry = try @entry
  Rate { from: entry.date, percent: try entry.percent }
}

// The rates that debts earn under that ruling.
pub fn Case.rates_for(self, ruling: Ruling) -> List<Rate> {
  claim result == rates_under(self, ruling)
  claim if @rates.all_distinct(rate => rate.from) { result.all_distinct(rate => rate.from) }

  fixed = ruling.entry_rate() else return @rates
  @rates.filter(rate => rate.from < fixed.from) + [fixed]
}

// The rates that refunds earn in their own right under that ruling.
pub fn Case.refund_rates_for(self, ruling: Ruling) -> List<Rate> {
  claim result == refund_rates_under(self, ruling)
  claim if @rates.all_distinct(rate => rate.from) { result.all_distinct(rate => rate.from) }

  if not @rules.refunds_earn_interest { return [] }
  percent = @rules.refund_percent else return @rates_for(ruling)

  // It's in force on every day, so a refund needs no other rate, however early it arose.
  [Rate { from: first_date, percent }]
}

// The first day after that one on which interest is added to principal under the ruling.
pub fn Case.next_addition(self, ruling: Ruling, after: Date) -> Date? {
  claim if result is some(next) { next > after and is_addition_day(self, ruling, next) }
  claim every date: Date {
    if date > after and is_addition_day(self, ruling, date) {
      result is some(next) and next <= date
    }
  }

  entry = try ruling.entry
  if @rules.add_interest is :never { return none }
  if after < entry.date { return entry.date }
  if @rules.add_interest is :at_entry { return none }

  // Counting from the entry each time brings February 29 back in a leap year.
  years = after.year - entry.date.year
  this_year = try entry.date.plus_months(12 * years)
  if after < this_year { this_year } else { entry.date.plus_months(12 * (years + 1)) }
}

// Returns how much poorer the payment makes the party, which is negative for its payee.
pub fn Payment.cost_to(self, party: Str) -> Money {
  var cost: Money = 0
  if @from == party { cost += @amount }
  if @to == party { cost -= @amount }
  cost
}

pub fn Case.has_settled(self, party: Str) -> Bool {
  @settlements.any(settlement => settlement.party == party)
}

fn Case.is_litigant(self, party: Str) -> Bool {
  party == @claimant or @defendants.any(defendant => defendant == party)
}

fn Case.may_be_at_fault(self, party: Str) -> Bool {
  @is_litigant(party) or @has_settled(party) or @not_sued.any(name => name == party)
}

pub type Stage = original | revised

// Why a case is refused. Payments are numbered from 1, in the order that the case lists them.
pub type Problem =
  | no_defendants
  | repeated_party(Text)
  | repeated_settlement(party: Text)
  | unknown_party_at_fault(Stage, party: Text)
  | fault_is_not_whole(Stage, total: Percentage)
  | repeated_category(Stage, category: Text)
  | category_left_out(Text)
  | rule_for_unknown_category(Text)
  | unknown_party_in_payment(number: Int, party: Text)
  | payment_to_self(number: Int)
  | payment_after_statement(number: Int, as_of: Date)
  | entry_missing(Stage)
  | entries_out_of_order(original: Date, revised: Date)
  | yearly_without_entries
  | refund_percent_without_interest
  | no_rates
  | no_rate_on(Date)
  | repeated_rate(Date)
  | total_too_large(what: Text)
  | too_much_interest_added(Stage, by: Date)

Problem is Shown {
  fn text(self) -> Text {
    match self {
      :no_defendants => "the case has no defendants"
      :repeated_party(party) => "\"{party}\" is named as more than one party"
      :repeated_settlement(party) =>
        "\"{party}\" is listed more than once in settlements: give its total once"
      :unknown_party_at_fault(stage, party) =>
        "the {stage.name} ruling finds fault with \"{party}\", who isn't a party and hasn't settled"
          + ": if it was never sued, list it in not_sued"
      :fault_is_not_whole(stage, total) =>
        "fault in the {stage.name} ruling adds up to {money.show_percent(total)}, and not 100%"
      :repeated_category(stage, category) => "the {stage.name} ruling lists \"{category}\" twice"
      :category_left_out(category) =>
        "the revised ruling leaves out \"{category}\": if that was struck, list it as 0"
      :rule_for_unknown_category(category) =>
        "the rules name \"{category}\", which neither ruling awards"
      :unknown_party_in_payment(number, party) =>
        "payment {number} names \"{party}\", who isn't the claimant or a defendant"
      :payment_to_self(number) => "payment {number} is from a party to itself"
      :payment_after_statement(number, as_of) => "payment {number} is dated after {as_of}"
      :entry_missing(stage) => "the {stage.name} ruling has no entry: give one in both, or neither"
      :entries_out_of_order(original, revised) =>
        "the revised entry, {revised}, is earlier than the original entry, {original}"
      :yearly_without_entries => "add_interest is \"yearly\", but the rulings have no entries"
      :refund_percent_without_interest =>
        "refund_percent is given, but refunds_earn_interest is false"
      :no_rates => "the case has no interest rates: for no interest, list a rate of 0"
      :no_rate_on(date) => "interest runs from {date}, which is before the first rate"
      :repeated_rate(date) => "two interest rates start on {date}"
      :total_too_large(what) => "the {what} add up to more than {money.show(money.max_amount)}"
      :too_much_interest_added(stage, by) =>
        "by {by}, the interest added to principal under the {stage.name} ruling comes to more than "
          + money.show(money.max_amount)
    }
  }
}

// Fails with the first Problem that it finds.
pub fn Case.validate(self, as_of: Date) fails Problem {
  claim succeeds == is_valid(self, as_of)

  @validate_parties()
  @validate_ruling(@original, :original)
  @validate_ruling(@revised, :revised)
  @validate_categories()
  @validate_payments(as_of)
  validate_total("settlements", @settlements.map(settlement => settlement.amount))
  @validate_entries()
  @validate_rates()
}

fn Case.validate_parties(self) {
  claim succeeds == has_valid_parties(self)

  if @defendants.is_empty() { fail Problem.no_defendants }
  if first_repeat(@defendants + [@claimant]) is some(party) { fail Problem.repeated_party(party) }
  for settlement in @settlements {
    if @is_litigant(settlement.party) { fail Problem.repeated_party(settlement.party) }
  }

  if first_repeat(@settlements.map(settlement => settlement.party)) is some(party) {
    fail Problem.repeated_settlement(party)
  }

  if first_repeat(@not_sued) is some(party) { fail Problem.repeated_party(party) }
  for party in @not_sued {
    if @is_litigant(party) or @has_settled(party) { fail Problem.repeated_party(party) }
  }
}

fn Case.validate_ruling(self, ruling: Ruling, stage: Stage) {
  claim succeeds == is_valid_ruling(ruling, self)

  var total: Percentage = 0
  for party, percent in ruling.fault {
    if not @may_be_at_fault(party) { fail Problem.unknown_party_at_fault(stage, party) }
    total += percent
  }

  if total != 100 { fail Problem.fault_is_not_whole(stage, total) }
  if first_repeat(ruling.damages.map(damages => damages.category)) is some(category) {
    fail Problem.repeated_category(stage, category)
  }

  validate_total("{stage.name} damages", ruling.damages.map(damages => damages.amount))
}

// Otherwise a revised ruling that listed only its changes would strike all the other damages, and
// a misspelled rule would be ignored.
fn Case.validate_categories(self) {
  claim succeeds == has_valid_categories(self)

  for damages in @original.damages {
    if not @revised.awards(damages.category) { fail Problem.category_left_out(damages.category) }
  }

  for category, _ in @rules.liability_by_category {
    if not @revised.awards(category) { fail Problem.rule_for_unknown_category(category) }
  }
}

fn Case.validate_payments(self, as_of: Date) {
  claim succeeds == has_valid_payments(self, as_of)

  for at, payment in @payments {
    number = at + 1
    @validate_party_in_payment(number, payment.from)
    @validate_party_in_payment(number, payment.to)
    if payment.from == payment.to { fail Problem.payment_to_self(number) }
    if payment.date > as_of { fail Problem.payment_after_statement(number, as_of) }
  }

  validate_total("payments", @payments.map(payment => payment.amount))
}

fn Case.validate_party_in_payment(self, number: Int, party: Str) {
  if not @is_litigant(party) { fail Problem.unknown_party_in_payment(number, party) }
}

fn Case.validate_entries(self) {
  claim succeeds == has_valid_entries(self)

  if @original.entry is none and @revised.entry is none {
    if @rules.add_interest is :yearly { fail Problem.yearly_without_entries }
    return
  }

  original = @original.entry else fail Problem.entry_missing(:original)
  revised = @revised.entry else fail Problem.entry_missing(:revised)
  if revised.date < original.date {
    fail Problem.entries_out_of_order(original.date, revised.date)
  }
}

fn Case.validate_rates(self) {
  claim succeeds == has_valid_rates(self)

  if @rules.refund_percent is not none and not @rules.refunds_earn_interest {
    fail Problem.refund_percent_without_interest
  }

  are_fixed_at_entry = @original.entry_rate() is not none and @revised.entry_rate() is not none
  if @rates.is_empty() and not are_fixed_at_entry { fail Problem.no_rates }
  if first_repeat(@rates.map(rate => rate.from)) is some(date) { fail Problem.repeated_rate(date) }
}

fn validate_total(what: Str, amounts: [Amount]) {
  if amounts.sum(amount => i128(amount.units)) > money.max_amount.units {
    fail Problem.total_too_large(what)
  }
}

fn first_repeat<T: Key + Copy + Owned>(items: [T]) -> T? {
  claim (result is none) == items.all_distinct(item => item)

  var seen = Set<T>()
  for item in items {
    if not seen.add(item) { return item }
  }

  none
}
