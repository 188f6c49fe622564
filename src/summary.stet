// Writes the association's overview of a settlement.

import unicode
import ./building { Kroner }
import ./checks { check_lines }
import ./explanations { basis_notes }
import ./marks { estimated_in_apartment, estimated_in_household, summary_mark }
import ./settlement { Settlement }
import ./shares { Parts }
import ./wording { heading, line, money, title_of }

// Returns the association's overview, which has a line for each apartment, or after a move for each
// of its households.
pub fn summary_text(settlement: Settlement) -> Text {
  var rows: List<List<Text>> = [
    ["Apartment", "Fixed", "Hot water", "Heating", "Total", "Paid in advance", "Balance"],
  ]
  for statement in settlement.statements {
    if statement.households.is_empty() {
      row = summary_row(
        statement.apartment, statement.shares, statement.total, statement.advance_payments,
      )
      rows.push(row + [summary_mark(settlement, estimated_in_apartment(statement))])
    }

    for own in statement.households {
      row = summary_row(title_of(statement, own), own.shares, own.total, own.advance_payments)
      rows.push(row + [summary_mark(settlement, estimated_in_household(own))])
    }
  }

  advance_payments = settlement.statements.sum(statement => Kroner(statement.advance_payments))
  rows.push(summary_row("Building", settlement.costs, settlement.bill, advance_payments))

  sections: List<Text> = [
    heading("Heating summary", settlement),
    unicode.format_table(rows, [:left, :right, :right, :right, :right, :right, :right]),
    line("A negative balance is a refund.") + basis_notes(settlement) + check_lines(settlement),
  ]

  sections.join("\n")
}

fn summary_row(name: Str, parts: Parts, total: Kroner, advance_payments: Kroner) -> List<Text> {
  [
    name,
    money(parts.fixed),
    money(parts.hot_water),
    money(parts.heating),
    money(total),
    money(advance_payments),
    money(total - advance_payments),
  ]
}
