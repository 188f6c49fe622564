import ./building { Building }
import ./settle { settle }
import ./helpers/fixtures { one_move }
import ./helpers/samples { apartment, building_of, dated, household, lived_in, radiator, room }

fn households_of(building: Building) -> List<HouseholdStatement> {
  settle(building).statements[0].households
}

test "after a move, the fixed share goes by days, hot water by m³ and heating by units" {
  found = households_of(one_move())
  expect found.map(own => own.shares) == [
    Parts { fixed: 493.15, hot_water: 100, heating: 2000 },
    Parts { fixed: 1006.85, hot_water: 900, heating: 500 },
  ]
  expect found.map(own => own.balance) == [-406.85, 406.85]
}

test "a share that came from floor area goes by days, or for heating by degree days" {
  var building = one_move()
  building.apartments[1].hot_water_meters = [:failed]
  building.apartments[1].rooms[0].radiators[0].reading = :failed
  expect households_of(building)[0].shares
    == Parts { fixed: 493.15, hot_water: 328.77, heating: 1458.33 }

  building.degree_days = [0; 12]
  expect households_of(building)[0].shares.heating == 821.92
}

test "in a tie, the spare øre goes to the earlier household" {
  households = [household("Jensen", 0), household("Holm", 0, "2026-07-02")]
  var building =
    dated(building_of([lived_in(apartment("A", []), households)]), "2026-07-01", "2026-07-02")
  building.bill = 0.1
  expect households_of(building).map(own => own.shares.fixed) == [0.02, 0.01]
}

test "households of an apartment that used nothing only pay the fixed share" {
  var building = one_move()
  building.apartments[0].hot_water_meters = []
  building.apartments[0].rooms = []
  expect households_of(building).map(own => own.total) == [493.15, 1006.85]
}

test "unread moves are estimates for the households, but not for the apartment or the limit" {
  var building = one_move()
  building.rules.max_estimated_percent = 0
  read = settle(building)
  building.apartments[0].hot_water_meters = [:working(Meter { start: 5, end: 15 })]
  building.apartments[0].rooms[0].radiators[0].at_moves = none

  var unread = settle(building)
  expect unread.statements[0].households.all(
    own => own.has_water_estimate() and own.has_heat_estimate()
  )
  unread.statements[0].households = read.statements[0].households
  expect unread == read
}

test "a failed meter or device that can't be estimated has no parts" {
  var building = one_move()
  for edit home in building.apartments {
    home.hot_water_meters.insert(0, :failed)
    home.rooms = [room(:hall, 0, [radiator(home.name, 1000, :failed)])]
  }

  for own in households_of(building) {
    expect own.meters.map(part => part.meter) == [2] and own.radiators.is_empty()
  }
}

test "a household is found by its name, however it's spelled" {
  statements = settle(one_move()).statements
  expect statements[0].household_named(" HOLM")?.name == "Holm"
  expect statements[0].household_named("Berg") is none
  expect statements[1].household_named("Holm") is none
}
