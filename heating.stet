// Builds each apartment's share of a building's heat bill, and the pages that explain it.
//
//     settlement = heating.settle(heating.Building.from_json(source))
//     overview = heating.summary_text(settlement)
//
// This is all that a caller can use. The rules, and the claims about them, are in src/.

pub module

import ./src/building as input
import ./src/meters
import ./src/moves
import ./src/radiators
import ./src/report
import ./src/settle as settling
import ./src/settlement as outcome
import ./src/shares
import ./src/stays
import ./src/stretches
import ./src/summary

// Builds every apartment's statement, or fails with the building's problem. Where people moved, the
// statement holds one for each household.
pub fn settle(building: Building) -> Settlement fails Problem {
  // So all that's proved in src/settle.stet holds for callers too.
  claim fails == (building.problem() is not none)
  claim if succeeds and settling.settle(building) returns proved { result == proved }

  settling.settle(building)
}

// Returns the page for one of the settlement's apartments. It names no other apartment. If people
// moved, it shows none of their names or payments, and `household_text` gives each its own page.
pub fn statement_text(settlement: Settlement, statement: Statement) -> Text {
  report.statement_text(settlement, statement)
}

// Returns the page for one of `statement.households`. It shows no other's name or payments.
pub fn household_text(
  settlement: Settlement,
  statement: Statement,
  household: HouseholdStatement,
) -> Text {
  report.household_text(settlement, statement, household)
}

// Returns the association's overview, which has a line for each apartment, or after a move for each
// of its households.
pub fn summary_text(settlement: Settlement) -> Text { summary.summary_text(settlement) }

// What the association supplies.
pub type Building = input.Building
pub type Rules = input.Rules
pub type Apartment = input.Apartment
pub type Household = input.Household
pub type MeterEntry = input.MeterEntry
pub type Meter = input.Meter
pub type Room = input.Room
pub type RoomKind = input.RoomKind
pub type Radiator = input.Radiator
pub type Reading = input.Reading
pub type AtMove<Figure: Plain> = input.AtMove<Figure>

// Why a building is refused.
pub type Problem = input.Problem
pub type PeriodMistake = moves.PeriodMistake
pub type MoveMistake = moves.MoveMistake
pub type ReadingsMistake = moves.ReadingsMistake
pub type Total = input.Total

// What it gets back.
pub type Settlement = outcome.Settlement
pub type Statement = outcome.Statement
pub type Quantities = outcome.Quantities
pub type Basis = outcome.Basis
pub type WaterBasis = outcome.WaterBasis
pub type Parts = shares.Parts
pub type RoomUsage = radiators.RoomUsage
pub type RadiatorUsage = radiators.RadiatorUsage
pub type Usage = radiators.Usage
pub type Measurement = radiators.Measurement
pub type Estimate = radiators.Estimate
pub type Likeness = radiators.Likeness
pub type Sample = radiators.Sample
pub type MeterFailure = meters.MeterFailure
pub type WaterEstimate = meters.WaterEstimate
pub type WaterSample = meters.WaterSample

// What it gets back for each household of an apartment where people moved.
pub type HouseholdStatement = outcome.HouseholdStatement
pub type MeterPart = stretches.MeterPart
pub type MeterBasis = stretches.MeterBasis
pub type MeterReadings = stretches.MeterReadings
pub type RadiatorPart = stretches.RadiatorPart
pub type RadiatorBasis = stretches.RadiatorBasis
pub type Counted = stretches.Counted
pub type Portion = stays.Portion
pub type Measure = stays.Measure

// Names and figures.
pub type Name = input.Name
pub type Kroner = input.Kroner
pub type Amount = input.Amount
pub type Percent = input.Percent
pub type SquareMeters = input.SquareMeters
pub type CubicMeters = input.CubicMeters
pub type Watts = input.Watts
pub type Count = input.Count
pub type DegreeDays = input.DegreeDays
pub type Units = radiators.Units
pub type TimeFigure = stays.TimeFigure

// What those with two decimal places measure.
pub type Money = input.Money
pub type Proportion = input.Proportion
pub type Area = input.Area
