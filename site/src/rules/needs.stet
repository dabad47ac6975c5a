// What a customer needs of a bicycle: a sum to spend, and hills to climb.
import json { Json }
import unicode
import ../catalog/parts { Slot }
import ../catalog/standards { Usd }
import ./build { Build }
import ./gears
import ./sheet

pub const min_budget: Usd = 1.00
pub const max_budget: Usd = 99_999.99

pub type Budget = Usd where min_budget <= it <= max_budget

// `max_meters` is the farthest that the lowest gear may go for a turn of the pedals.
pub table Hills | title: Str | max_meters: F64? {
  any           | "Any"      | none
  rolling       | "Rolling"  | 2.90
  hilly         | "Hilly"    | 2.30
  steep         | "Steep"    | 1.80
}

pub Hills is Json

// `slots` are all the parts that the need depends on.
pub table Need | slots: [Slot] {
  budget       | Slot.all
  hills        | [:crankset, :cassette, :tires]
}

pub data Needs { budget: Budget? = none, hills: Hills = :any }
pub Needs is Json

// A need that isn't set is met by every build.
pub fn Needs.is_met(self, need: Need, build: Build) -> Bool {
  match need {
    :budget => sheet.total(build) <= (@budget else return true)
    :hills => gears.lowest_meters(build) <= (@hills.max_meters else return true)
  }
}

pub fn Needs.are_met_by(self, build: Build) -> Bool {
  // The budget counts to the cent, both ways.
  spec is_over = @budget is some(budget) and sheet.total(build).units > budget.units
  claim result == (not is_over and @is_met(:hills, build))

  @is_met(:budget, build) and @is_met(:hills, build)
}

pub fn Needs.missed_by(self, build: Build) -> List<Need> {
  claim every need: Need { result.has(need) == not @is_met(need, build) }

  Need.all.filter(need => not @is_met(need, build))
}

// The needs that are met now, and wouldn't be after a change.
pub fn Needs.broken_by(self, now: Build, changed: Build) -> List<Need> {
  @missed_by(changed).filter(need => @is_met(need, now))
}

pub data NotABudget {}

// Reads a sum such as "2600" or "$2,911.09". A blank is no budget.
pub fn read_budget(typed: Str) -> Budget? {
  sum = unicode.trim(typed)
  if sum.is_empty() { return none }

  budget_in(sum.strip_prefix("$") else sum) else fail NotABudget {}
}

fn budget_in(figures: Str) -> Budget? {
  (whole, fraction) = figures.cut('.')
  dollars = try whole.replace(",", "").parse_digits(10)
  cents = fraction else "00"

  // Commas go between all the thousands or none, since "26,00" may well mean $26.
  if whole != "{dollars}" and whole != dollars.with_commas() { return none }
  if cents.size != 2 or cents.parse_digits(10) is none { return none }
  Budget.of(try Usd.read("{dollars}.{cents}"))
}
