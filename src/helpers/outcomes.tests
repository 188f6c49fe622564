// Short ways for tests to look at a settlement and its pages.

import ../building { Amount }
import ../report { household_text, statement_text }
import ../settlement { Settlement, Statement }

pub fn heating_shares(settlement: Settlement) -> List<Amount> {
  settlement.statements.map(statement => statement.shares.heating)
}

pub fn hot_water_shares(settlement: Settlement) -> List<Amount> {
  settlement.statements.map(statement => statement.shares.hot_water)
}

pub fn page(settlement: Settlement, apartment: Str) -> Text {
  statement_text(settlement, statement_named(settlement, apartment))
}

pub fn household_page(settlement: Settlement, apartment: Str, name: Str) -> Text {
  statement = statement_named(settlement, apartment)
  household_text(settlement, statement, statement.household_named(name) else panic("no {name}"))
}

fn statement_named(settlement: Settlement, apartment: Str) -> read Statement {
  settlement.statement_for(apartment) else panic("no apartment {apartment}")
}

// Returns the words of the line that begins with `start`, one space apart.
pub fn line_with(text: Str, start: Str) -> Text {
  found = text.lines().first_where(line => line.starts_with(start)) else panic("no {start}")
  found.words().list().join(" ")
}
