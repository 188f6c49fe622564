// The command that drives the library. Nothing else reads a file or prints. It imports the library
// by name, so it can only do what any other caller can.

import cli
import heating { Building, Problem, Settlement, settle }
import io
import json
import system

// Divides a building's heat bill among its households. FILE describes the building in JSON.
data Options { command: Command }

type Command =
  | summary(file: cli.File)                // print a line for each household
  | statements(file: cli.File, Selection)  // print each household's statement
  | json(file: cli.File)                   // print the whole settlement as JSON

data Selection {
  apartment: Text?,  // print only this apartment's statement
}

Options is cli.Cli { command as "COMMAND" }
Selection is cli.Cli { apartment as "--apartment NAME" }

type NoSuchApartment { name: Text }

fn main() -> u8 {
  options = cli.read<Options>("heating") catch e { return cli.report(e) }
  output = output_of(options.command) catch e {
    return match e {
      json.Error(error) => io.report(1, "heating: {error}")
      Problem(problem) => io.report(1, "heating: {system.unquoted_line(problem.message())}")
      NoSuchApartment(missing) => io.report(2, "heating: there is no apartment {missing.name}")
      io.Error(error) => io.report(2, "heating: {error}")
    }
  }

  Console.print(output.trim_suffix("\n"))
  0
}

fn output_of(command: Command) -> Text {
  match command {
    :summary(file) => heating.summary_text(settle_file(file))
    :statements(file, selection) => statements_text(settle_file(file), selection)
    :json(file) => json.pretty(json.encode(settle_file(file)))
  }
}

fn settle_file(file: cli.File) -> Settlement { settle(Building.from_json(io.read(file.path()))) }

fn statements_text(settlement: Settlement, selection: Selection) -> Text {
  if selection.apartment is some(name) {
    statement = settlement.statement_for(name) else fail NoSuchApartment { name }
    return heating.statement_text(settlement, statement)
  }

  pages = settlement.statements.map(statement => heating.statement_text(settlement, statement))
  pages.join("\n{"=".repeat(80)}\n\n")
}
