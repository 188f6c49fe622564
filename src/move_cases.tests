// The owner's own cases of moves, each with the exact text that it must give.

import ./building { AtMove, Building, Count, CubicMeters, Household, Meter, Radiator, Room }
import ./report { summary_text }
import ./samples { apartment, building_of, dated, household, lived_in, radiator }
import ./settlement { settle }

const example: Str = embed "../examples/moves.json"

fn living_room(take device: Radiator) -> List<Room> {
  [Room { name: "Stue", kind: :living_room, outside_walls: 0, radiators: [device] }]
}

// Apartment A, whose meter starts at 100, and apartment B, where nobody moved.
fn number_14(
  take households: List<Household>,
  end: CubicMeters,
  take shown: List<AtMove<CubicMeters>>,
  count: Count,
  take counted: List<AtMove<Count>>,
) -> Building {
  device = Radiator { device: "A1", watts: 1000, reading: :count(count), at_moves: counted }
  var a = lived_in(apartment("A", living_room(device), 60), households)
  a.hot_water_meters = [:working(Meter { start: 100, end, at_moves: shown })]
  b = apartment("B", living_room(radiator("B1", 1000, :count(1000))), 40, 10, 8000)
  Building { ..building_of([a, b]), name: "Lærkevej 14", bill: 20_000 }
}

// B's meter and device have both failed, which is too much.
fn beside_failures(moved_in: Str, counted: Count) -> Building {
  households = [household("Jensen", 4000), household("Holm", 8000, moved_in)]
  var building = number_14(households, 130, [:read(105)], 3000, [:read(counted)])
  building.apartments[1].hot_water_meters = [:failed]
  building.apartments[1].rooms[0].radiators[0].reading = :failed
  dated(building, "2026-01-01", "2026-12-31")
}

test "the summary has a line for each household" {
  expect summary_text(settle(Building.from_json(example))) == """
    Heating summary
    Lærkevej 12, 2026. Amounts are in kroner.

    Apartment             Fixed  Hot water    Heating      Total  Paid in advance    Balance
    st. tv. (Jensen)   1,403.69   1,191.59   4,517.78   7,113.06         4,800.00   2,313.06
    st. tv. (Holm)     2,865.86   1,739.72   3,249.87   7,855.45         9,600.00  -1,744.55
    st. th. (Berg)     2,695.08   1,796.73   3,539.80   8,031.61         8,550.00    -518.39  includes an estimate
    st. th. (Lund)       720.56     480.35   1,459.44   2,660.35         2,250.00     410.35  includes an estimate
    1. tv.             4,269.54   3,882.68   9,575.10  17,727.32        14,400.00   3,327.32
    1. th.             3,415.64   1,155.84   3,275.30   7,846.78        10,800.00  -2,953.22
    Building          15,370.37  10,246.91  25,617.29  51,234.57        50,400.00     834.57

    A negative balance is a refund.
    The bill is 30% fixed and 20% hot water, and the rest is heating.
    Hot water meters failed in 22.23% of the building, by floor area. Up to 25% may be estimated.
    The building's hot water includes those estimates.
    Devices failed on 5.93% of the building's radiators, by size. Up to 25% may be estimated.
    The building's units include those estimates.

    """
}

test "a tie goes to the earlier household, and a check is about the whole apartment" {
  households = [household("Jensen", 100), household("Holm", 100, "2026-07-02")]
  var building =
    dated(number_14(households, 100, [:read(100)], 1000, [:read(500)]), "2026-07-01", "2026-07-02")
  building.period = "two days"
  building.bill = 100.2
  building.apartments[0].floor_area = 50
  building.apartments[1] = apartment("B", building.apartments[1].rooms, 50, 1)
  expect summary_text(settle(building)) == """
    Heating summary
    Lærkevej 14, two days. Amounts are in kroner.

    Apartment   Fixed  Hot water  Heating   Total  Paid in advance  Balance
    A (Jensen)   7.52       0.00    12.53   20.05           100.00   -79.95
    A (Holm)     7.51       0.00    12.52   20.03           100.00   -79.97
    B           15.03      20.04    25.05   60.12             0.00    60.12
    Building    30.06      20.04    50.10  100.20           200.00   -99.80

    A negative balance is a refund.
    The bill is 30% fixed and 20% hot water, and the rest is heating.
    Check A: no hot water was measured.

    """
}

test "a count at a move that's above the period's is refused" {
  expect settle(beside_failures("2026-05-01", 3001)) fails problem
    and problem.message().contains("at_moves")
}

test "a move on the period's first day is refused" {
  expect settle(beside_failures("2026-01-01", 2500)) fails problem
    and problem.message().contains("moved_in")
}
