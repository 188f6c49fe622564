// Checks what a building says about its moves, so that dividing them can rely on it.

import time { Date }
import unicode
import ./building { Apartment, Building, Household, Problem }

pub table PeriodMistake | description: Str {
  no_first_day          | "first_day is needed, since an apartment lists households"
  no_last_day           | "last_day is needed, since an apartment lists households"
  no_degree_days        | "degree_days is needed, since an apartment lists households"
  backward              | "last_day is before first_day"
  too_long              | "first_day to last_day is more than 731 days"
}

// A case that's about one household holds its name.
pub type MoveMistake =
  | no_payments
  | payments_beside_households
  | too_few_households
  | repeated_household(Text)
  | first_moved_in(Text)
  | no_moved_in(Text)
  | moved_in_too_early(Text)
  | moved_in_too_late(Text)

pub fn MoveMistake.description(self) -> Text {
  match self {
    :no_payments => "advance_payments or households is needed"
    :payments_beside_households => "advance_payments can't be given beside households"
    :too_few_households => "households must list two or more"
    :repeated_household(name) => "households lists the name \"{name}\" twice"
    :first_moved_in(name) => "\"{name}\" is the first of the households, and can't have moved_in"
    :no_moved_in(name) => "moved_in is needed for \"{name}\""
    :moved_in_too_early(name) =>
      "moved_in for \"{name}\" must leave the household before at least a day"
    :moved_in_too_late(name) => "moved_in for \"{name}\" is after last_day"
  }
}

// Returns the first mistake in the building's dates or in an apartment's moves, if there is one.
pub fn move_problem(building: Building) -> Problem? {
  if period_mistake(building) is some(mistake) { return :bad_period(mistake) }
  for apartment in building.apartments {
    if move_mistake(apartment, building) is some(mistake) {
      return :bad_move(apartment.name, mistake)
    }
  }

  none
}

fn period_mistake(building: Building) -> PeriodMistake? {
  if building.apartments.any(apartment => apartment.households is not none) {
    if building.first_day is none { return :no_first_day }
    if building.last_day is none { return :no_last_day }
    if building.degree_days is none { return :no_degree_days }
  }

  days = time.days_between(try building.first_day, try building.last_day) + 1
  if days < 1 { :backward } else if days > 731 { :too_long } else { none }
}

fn move_mistake(apartment: Apartment, building: Building) -> MoveMistake? {
  households = apartment.households else {
    return if apartment.advance_payments is none { :no_payments } else { none }
  }

  if apartment.advance_payments is not none { return :payments_beside_households }
  if households.size < 2 { return :too_few_households }
  first_day = building.first_day else panic("the period was checked")
  last_day = building.last_day else panic("the period was checked")
  repeated_name(households) else date_mistake(households, first_day, last_day)
}

fn repeated_name(households: [Household]) -> MoveMistake? {
  var names = Set<Text>()
  for household in households {
    if not names.add(unicode.name_key(household.name)) {
      return :repeated_household(household.name)
    }
  }

  none
}

// Everyone has to stay at least a day.
fn date_mistake(households: [Household], first_day: Date, last_day: Date) -> MoveMistake? {
  if households[0].moved_in is not none { return :first_moved_in(households[0].name) }
  var previous = first_day
  for household in households[1..] {
    moved_in = household.moved_in else return :no_moved_in(household.name)
    if moved_in <= previous { return :moved_in_too_early(household.name) }
    if moved_in > last_day { return :moved_in_too_late(household.name) }
    previous = moved_in
  }

  none
}
