// The lines that end the summary, and ask the association to look at an apartment again. They
// change no amount, and no page has them.

import ./radiators { has_any_count }
import ./settlement { Settlement }
import ./wording { line, title_of }

pub fn check_lines(settlement: Settlement) -> Text {
  meter_checks(settlement) + heat_checks(settlement) + access_checks(settlement)
}

// Points out each apartment that pays nothing for hot water, or else each such household of it,
// since its meter may be stuck or left out.
fn meter_checks(settlement: Settlement) -> Text {
  if settlement.hot_water_basis is not :readings { return "" }
  var checks = ""
  for statement in settlement.statements {
    if statement.meter_failure is not none { continue }
    unmeasured: List<Text> = if statement.quantities.hot_water == 0 {
      [statement.apartment]
    } else {
      statement.households.filter(own => own.hot_water == 0).map(own => title_of(statement, own))
    }

    for name in unmeasured { checks += line("Check {name}: no hot water was measured.") }
  }

  checks
}

// Points out each apartment that pays no heating. A single household isn't, since a summer stay
// may well use no heat.
fn heat_checks(settlement: Settlement) -> Text {
  if settlement.heating_basis is not :readings { return "" }
  var checks = ""
  for statement in settlement.statements {
    if statement.quantities.units == 0 {
      checks += line("Check {statement.apartment}: no heat was measured.")
    }
  }

  checks
}

// Lists the apartments to visit again. Any count in one of those may be last year's.
fn access_checks(settlement: Settlement) -> Text {
  var checks = ""
  for statement in settlement.statements {
    if not statement.no_access { continue }
    checks += line(
      if has_any_count(statement.rooms) {
        "Check {statement.apartment}: it's listed as no access, but has counts."
      } else {
        "Check {statement.apartment}: there was no access to read its devices."
      }
    )
  }

  checks
}
