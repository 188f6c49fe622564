// Writes the page for an apartment or a household, with the figures that it needs to check its
// share.

import unicode
import ./building { Amount, Kroner }
import ./explanations { explanations }
import ./marks {
  EstimatedUse, estimated_in_apartment, estimated_in_household, heating_mark, hot_water_mark,
}
import ./settlement { HouseholdStatement, Settlement, Statement }
import ./shares { Parts }
import ./stays { Portion }
import ./stretches { MeterPart, RadiatorPart }
import ./wording { heading, line, money, title_of }

// Returns the page for one apartment, which names no other. If people moved, it has none of their
// names or payments, since it could be handed to any of them.
pub fn statement_text(settlement: Settlement, statement: Statement) -> Text {
  title = heading("Heating statement for {statement.apartment}", settlement)
  if not statement.households.is_empty() {
    note = line(
      "People moved, and each household has its own page. This one is about the whole apartment."
    )
    return page_of([title, note] + whole_apartment(settlement, statement))
  }

  shares = figures_table(
    ["", "Building", "Your part", "Your share"],
    share_rows(settlement, apartment_division(settlement, statement))
      + payment_rows(statement.advance_payments, statement.balance),
  )
  page_of([title, shares] + explanations(settlement, statement, "Your"))
}

// Returns the page for one of the households that an apartment lists. It names no other household
// or apartment, and shows no other payments.
pub fn household_text(
  settlement: Settlement,
  statement: Statement,
  household: HouseholdStatement,
) -> Text {
  own: List<Text> = [
    heading("Heating statement for {title_of(statement, household)}", settlement)
      + line("Your days are {household.first_day} to {household.last_day}."),
    figures_table(
      ["", "Apartment", "Your part", "Your share"],
      share_rows(settlement, household_division(settlement, statement, household))
        + payment_rows(household.advance_payments, household.balance),
    ),
    parts_table(household),
    line("The rest of this page is about the whole apartment, for the whole period."),
  ]

  page_of(own + whole_apartment(settlement, statement))
}

// A household's page is the same without any other statement, and without the apartment's
// households, payments and balance. So it can't give away another's name or payments.
pub proof fn pages_are_private(
  settlement: Settlement,
  statement: Statement,
  household: HouseholdStatement,
) {
  claim household_text(settlement, statement, household) == household_text(
    Settlement { ..settlement, statements: [] },
    Statement { ..statement, households: [], advance_payments: 0, balance: 0 },
    household,
  )
}

// An apartment's page is the same without any other statement too, and only those say where there
// was no access.
pub proof fn apartment_pages_are_private(settlement: Settlement, statement: Statement) {
  claim statement_text(settlement, statement)
    == statement_text(Settlement { ..settlement, statements: [] }, statement)
}

fn page_of(sections: [Text]) -> Text {
  sections.filter(section => not section.is_empty()).join("\n")
}

// The apartment's payments are left out, since a household could work out the others' from them.
fn whole_apartment(settlement: Settlement, statement: Statement) -> List<Text> {
  shares = figures_table(
    ["", "Building", "Apartment's part", "Its share"],
    share_rows(settlement, apartment_division(settlement, statement)),
  )
  [shares] + explanations(settlement, statement, "The apartment's")
}

// Lays out rows that have a label and then three figures.
fn figures_table(take header: List<Text>, take rows: List<List<Text>>) -> Text {
  rows.insert(0, header)
  unicode.format_table(rows, [:left, :right, :right, :right])
}

// What a table of shares shows: an apartment's shares of the building's bill, or a household's of
// its apartment's.
type Division {
  costs: Parts,
  total_cost: Amount,
  shares: Parts,
  total: Amount,
  estimated: EstimatedUse,

  // What each share goes by, such as "72.50 of 261.00 m²".
  fixed_part: Text,
  hot_water_part: Text,
  heating_part: Text,
}

fn apartment_division(settlement: Settlement, statement: Statement) -> Division {
  own = statement.quantities
  all = settlement.totals
  by_area = comparison(own.floor_area.text(), all.floor_area.text(), "m²")
  by_water = comparison(own.hot_water.text(), all.hot_water.text(), "m³")
  by_units = comparison(own.units.text(), all.units.text(), "units")
  Division {
    costs: settlement.costs,
    total_cost: settlement.bill,
    shares: statement.shares,
    total: statement.total,
    estimated: estimated_in_apartment(statement),
    hot_water_part: if settlement.hot_water_basis is :readings { by_water } else { by_area },
    heating_part: if settlement.heating_basis is :readings { by_units } else { by_area },
    fixed_part: by_area,
  }
}

fn household_division(
  settlement: Settlement,
  statement: Statement,
  household: HouseholdStatement,
) -> Division {
  all = statement.quantities
  by_days = portion_text(household.days)
  by_water = comparison(household.hot_water.text(), all.hot_water.text(), "m³")
  by_units = comparison(household.units.text(), all.units.text(), "units")
  Division {
    costs: statement.shares,
    total_cost: statement.total,
    shares: household.shares,
    total: household.total,
    estimated: estimated_in_household(household),
    hot_water_part: if settlement.hot_water_basis is :readings { by_water } else { by_days },
    heating_part: if settlement.heating_basis is :readings {
      by_units
    } else {
      portion_text(household.degree_days)
    },
    fixed_part: by_days,
  }
}

fn share_rows(settlement: Settlement, take division: Division) -> List<List<Text>> {
  Division {
    costs,
    total_cost,
    shares,
    total,
    estimated,
    fixed_part,
    hot_water_part,
    heating_part,
  } = take division

  [
    ["Fixed", money(costs.fixed), fixed_part, money(shares.fixed)],
    [
      "Hot water",
      money(costs.hot_water),
      hot_water_part,
      money(shares.hot_water),
      hot_water_mark(settlement, estimated),
    ],
    [
      "Heating",
      money(costs.heating),
      heating_part,
      money(shares.heating),
      heating_mark(settlement, estimated),
    ],
    ["Total", money(total_cost), "", money(total)],
  ]
}

fn payment_rows(advance_payments: Kroner, balance: Kroner) -> List<List<Text>> {
  outcome = if balance < 0 { "To be refunded" } else { "Left to pay" }
  [["Paid in advance", "", "", money(advance_payments)], [outcome, "", "", money(balance.abs())]]
}

// Shows a household's part of each meter and radiator, if the apartment has any.
fn parts_table(household: HouseholdStatement) -> Text {
  rows = household.meters.map(meter_part_row) + household.radiators.map(radiator_part_row)
  if rows.is_empty() { return "" }
  figures_table(["", "To divide", "Your part", "Your use"], rows)
}

fn meter_part_row(part: MeterPart) -> List<Text> {
  claim result[4..] == if part.basis is :estimated(_) { ["ESTIMATED"] } else { [] }

  name = if part.meter is some(number) { "Meter {number}" } else { "Failed meter" }
  all = "{part.to_divide.text().with_commas()} m³"
  own = "{part.hot_water.text().with_commas()} m³"
  match part.basis {
    :measured(read) => [
      name,
      all,
      "from {read.from.text().with_commas()} to {read.to.text().with_commas()}",
      own,
    ]
    :estimated(portion) => [name, all, portion_text(portion), own, "ESTIMATED"]
  }
}

fn radiator_part_row(part: RadiatorPart) -> List<Text> {
  claim result[4..] == if part.basis is :estimated(_) { ["ESTIMATED"] } else { [] }

  name = "Device {part.device}"
  all = "{part.to_divide.text().with_commas()} units"
  own = "{part.units.text().with_commas()} units"
  match part.basis {
    :measured(counted) => [name, all, comparison("{counted.own}", "{counted.all}", "counted"), own]
    :estimated(portion) => [name, all, portion_text(portion), own, "ESTIMATED"]
  }
}

fn portion_text(portion: Portion) -> Text {
  (own, all) = (portion.own.text(), portion.all.text())
  match portion.measure {
    :days => comparison(own.without_trailing_zeros(), all.without_trailing_zeros(), "days")
    :degree_days => comparison(own, all, "degree days")
  }
}

fn comparison(own: Str, all: Str, unit: Str) -> Text {
  "{own.with_commas()} of {all.with_commas()} {unit}"
}
