// The command that drives the library. Nothing else reads a file or prints. It imports the library
// by name, so it can only do what any other caller can.

import cli
import heating { Building, Problem, Settlement, Statement, settle }
import io
import json
import system

// Divides a building's heat bill among its households. FILE describes the building in JSON.
data Options { command: Command }

type Command =
  | summary(file: cli.File)                // print a line for each household
  | statements(file: cli.File, Selection)  // print each household's statement
  | json(file: cli.File)                   // print the whole settlement as JSON

data Selection {
  apartment: Text?,  // print only this apartment's statements
  household: Text?,  // print only this household's, of those that the apartment lists
}

Options is cli.Cli { command as "COMMAND" }

Selection is cli.Cli {
  apartment as "--apartment NAME", household as "--household NAME"
}

type NoSuchApartment { name: Text }
type NoSuchHousehold { name: Text }

fn main() -> u8 {
  options = cli.read<Options>("heating") catch e { return cli.report(e) }
  if options.command is :statements(_, Selection { apartment: none, household: some(_) }) {
    return cli.report(cli.invalid("heating", "--household needs --apartment"))
  }

  output = output_of(options.command) catch e {
    return match e {
      json.Error(error) => io.report(1, "heating: {error}")
      Problem(problem) => io.report(1, "heating: {system.unquoted_line(problem.message())}")
      NoSuchApartment(missing) => io.report(2, "heating: there is no apartment {missing.name}")
      NoSuchHousehold(missing) =>
        io.report(2, "heating: that apartment has no household {missing.name}")
      io.Error(error) => io.report(2, "heating: {error}")
    }
  }

  Console.print(output.trim_suffix("\n"))
  0
}

fn output_of(command: Command) -> Text {
  match command {
    :summary(file) => heating.summary_text(settle_file(file))
    :statements(file, selection) => statements_text(settle_file(file), selection)
    :json(file) => json.pretty(json.encode(settle_file(file)))
  }
}

fn settle_file(file: cli.File) -> Settlement { settle(Building.from_json(io.read(file.path()))) }

fn statements_text(settlement: Settlement, selection: Selection) -> Text {
  selected_pages(settlement, selection).join("\n{"=".repeat(80)}\n\n")
}

fn selected_pages(settlement: Settlement, selection: Selection) -> List<Text> {
  apartment = selection.apartment
    else return settlement.statements.flat_map(statement => pages_of(settlement, statement))

  statement = settlement.statement_for(apartment) else fail NoSuchApartment { name: apartment }
  name = selection.household else return pages_of(settlement, statement)
  household = statement.household_named(name) else fail NoSuchHousehold { name }
  [heating.household_text(settlement, statement, household)]
}

fn pages_of(settlement: Settlement, statement: Statement) -> List<Text> {
  if statement.households.is_empty() { return [heating.statement_text(settlement, statement)] }
  statement.households.map(household => heating.household_text(settlement, statement, household))
}
