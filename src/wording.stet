// The lines, names and figures that the pages and the summary both write.

import printf { replace_control_chars }
import ./building { Kroner, Percent }
import ./settlement { HouseholdStatement, Settlement, Statement }

// Names come from the input, and mustn't be able to add a line to a page or the summary.
pub fn line(text: Str) -> Text { replace_control_chars(text) + "\n" }

pub fn heading(title: Str, settlement: Settlement) -> Text {
  line(title) + line("{settlement.building}, {settlement.period}. Amounts are in kroner.")
}

pub fn title_of(statement: Statement, household: HouseholdStatement) -> Text {
  "{statement.apartment} ({household.name})"
}

pub fn money(amount: Kroner) -> Text { amount.text().with_commas() }

pub fn percent(value: Percent) -> Text { "{value.text().without_trailing_zeros()}%" }
