// The JSON that a settlement is written as. pages.tests also reads it back for random buildings.

import ./building { Meter }
import ./settle { settle }
import ./helpers/fixtures { one_move }
import ./helpers/samples {
  apartment, birkevej, building_of, dated, household, lived_in, living_room, metered, radiator,
  studio, working,
}

// Takes out the line breaks and spaces that only make an expected text easier to read.
fn on_one_line(text: Str) -> Text { json.parse(text).root().json() }

test "the JSON says nothing of failed meters, households or access where there's nothing to say" {
  b_rooms = [living_room(2, [radiator("B1", 3000, :count(100))])]
  building = birkevej(10_000, [
    apartment("A", studio("A1", 1000, :failed), 40, 30, 5000),
    apartment("B", b_rooms, 60, 10, 5000),
  ])
  expected = `
    {
      "building": "Birkevej 4", "period": "2026", "bill": 10000.00,
      "rules": {
        "fixed_percent": 30.00, "hot_water_percent": 20.00, "discount_percent_per_wall": 5.00,
        "max_estimated_percent": 25.00
      },
      "costs": { "fixed": 3000.00, "hot_water": 2000.00, "heating": 5000.00 },
      "totals": { "floor_area": 100.00, "hot_water": 40.000, "units": 360.000 },
      "estimated_percent": 25.00, "hot_water_basis": "readings", "heating_basis": "readings",
      "statements": [{
        "apartment": "A",
        "quantities": { "floor_area": 40.00, "hot_water": 30.000, "units": 90.000 },
        "shares": { "fixed": 1200.00, "hot_water": 1500.00, "heating": 1250.00 },
        "total": 3950.00, "advance_payments": 5000.00, "balance": -1050.00,
        "rooms": [{
          "name": "Stue", "kind": "living_room", "outside_walls": 0, "discount_percent": 0.00,
          "radiators": [{
            "device": "A1", "watts": 1000,
            "usage": {
              "source": "estimated", "units": 90.000, "compared_with": "any_room",
              "sample": { "devices": 1, "watts": 3000, "units": 270.000 }
            }
          }]
        }]
      }, {
        "apartment": "B",
        "quantities": { "floor_area": 60.00, "hot_water": 10.000, "units": 270.000 },
        "shares": { "fixed": 1800.00, "hot_water": 500.00, "heating": 3750.00 },
        "total": 6050.00, "advance_payments": 5000.00, "balance": 1050.00,
        "rooms": [{
          "name": "Stue", "kind": "living_room", "outside_walls": 2, "discount_percent": 10.00,
          "radiators": [{
            "device": "B1", "watts": 3000,
            "usage": { "source": "measured", "count": 100, "units": 270.000 }
          }]
        }]
      }]
    }
    `
  expect json.encode(settle(building)) == on_one_line(expected)
}

test "the JSON gives a failed meter, the households and no access, each in its place" {
  households = [household("Jensen", 1000), household("Holm", 1000, "2026-05-01")]
  var a = lived_in(apartment("A", studio("A1", 1000, none), 20), households)
  a.hot_water_meters = [:working(Meter { start: 0, end: 2, at_moves: [:read(0.5)] }), :failed]
  a.no_access = true
  b = apartment("B", studio("B1", 4000, :count(100)), 80, 40, 5000)
  building = dated(birkevej(10_000, [a, b]), "2026-01-01", "2026-12-31")
  expected = `
    {
      "building": "Birkevej 4", "period": "2026", "bill": 10000.00,
      "rules": {
        "fixed_percent": 30.00, "hot_water_percent": 20.00, "discount_percent_per_wall": 5.00,
        "max_estimated_percent": 25.00
      },
      "costs": { "fixed": 3000.00, "hot_water": 2000.00, "heating": 5000.00 },
      "totals": { "floor_area": 100.00, "hot_water": 50.000, "units": 500.000 },
      "estimated_percent": 20.00, "failed_meters_percent": 20.00, "hot_water_basis": "readings",
      "heating_basis": "readings",
      "statements": [{
        "apartment": "A",
        "quantities": { "floor_area": 20.00, "hot_water": 10.000, "units": 100.000 },
        "shares": { "fixed": 600.00, "hot_water": 400.00, "heating": 1000.00 },
        "total": 2000.00, "advance_payments": 2000.00, "balance": 0.00,
        "rooms": [{
          "name": "Stue", "kind": "living_room", "outside_walls": 0, "discount_percent": 0.00,
          "radiators": [{
            "device": "A1", "watts": 1000,
            "usage": {
              "source": "estimated", "units": 100.000, "compared_with": "any_room",
              "sample": { "devices": 1, "watts": 4000, "units": 400.000 }
            }
          }]
        }],
        "meter_failure": {
          "measured": 2.000,
          "estimate": {
            "hot_water": 8.000,
            "sample": { "apartments": 1, "floor_area": 80.00, "hot_water": 40.000 }
          }
        },
        "households": [{
          "name": "Jensen", "first_day": "2026-01-01", "last_day": "2026-04-30",
          "days": { "measure": "days", "own": 120.00, "all": 365.00 },
          "degree_days": { "measure": "degree_days", "own": 1750.00, "all": 3000.00 },
          "hot_water": 3.130, "units": 58.333,
          "shares": { "fixed": 197.26, "hot_water": 125.20, "heating": 583.33 },
          "total": 905.79, "advance_payments": 1000.00, "balance": -94.21,
          "meters": [{
            "meter": 1, "to_divide": 2.000, "hot_water": 0.500,
            "basis": { "source": "measured", "from": 0.000, "to": 0.500 }
          }, {
            "to_divide": 8.000, "hot_water": 2.630,
            "basis": { "source": "estimated", "measure": "days", "own": 120.00, "all": 365.00 }
          }],
          "radiators": [{
            "device": "A1", "to_divide": 100.000, "units": 58.333,
            "basis": {
              "source": "estimated", "measure": "degree_days", "own": 1750.00, "all": 3000.00
            }
          }]
        }, {
          "name": "Holm", "first_day": "2026-05-01", "last_day": "2026-12-31",
          "days": { "measure": "days", "own": 245.00, "all": 365.00 },
          "degree_days": { "measure": "degree_days", "own": 1250.00, "all": 3000.00 },
          "hot_water": 6.870, "units": 41.667,
          "shares": { "fixed": 402.74, "hot_water": 274.80, "heating": 416.67 },
          "total": 1094.21, "advance_payments": 1000.00, "balance": 94.21,
          "meters": [{
            "meter": 1, "to_divide": 2.000, "hot_water": 1.500,
            "basis": { "source": "measured", "from": 0.500, "to": 2.000 }
          }, {
            "to_divide": 8.000, "hot_water": 5.370,
            "basis": { "source": "estimated", "measure": "days", "own": 245.00, "all": 365.00 }
          }],
          "radiators": [{
            "device": "A1", "to_divide": 100.000, "units": 41.667,
            "basis": {
              "source": "estimated", "measure": "degree_days", "own": 1250.00, "all": 3000.00
            }
          }]
        }],
        "no_access": true
      }, {
        "apartment": "B",
        "quantities": { "floor_area": 80.00, "hot_water": 40.000, "units": 400.000 },
        "shares": { "fixed": 2400.00, "hot_water": 1600.00, "heating": 4000.00 },
        "total": 8000.00, "advance_payments": 5000.00, "balance": 3000.00,
        "rooms": [{
          "name": "Stue", "kind": "living_room", "outside_walls": 0, "discount_percent": 0.00,
          "radiators": [{
            "device": "B1", "watts": 4000,
            "usage": { "source": "measured", "count": 100, "units": 400.000 }
          }]
        }]
      }]
    }
    `
  expect json.encode(settle(building)) == on_one_line(expected)
}

test "JSON gives the measured and the estimated m³ apart, with the figures behind the estimate" {
  settlement =
    settle(building_of([metered("A", 50, [working(4), :failed]), metered("B", 150, [working(30)])]))
  output = json.encode(settlement)
  expect output.count("meter_failure") == 1
  expect output.contains(
    `"meter_failure":{"measured":4.000,"estimate":{"hot_water":6.000,"sample":{"apartments":1,"floor_area":150.00,"hot_water":30.000}}}`
  )
  expect json.decode_strict<Settlement>(output) == settlement
}

test "the JSON has each household's dates, use, estimates, shares, payments and balance" {
  var building = one_move()
  building.apartments[0].rooms[0].radiators[0].at_moves = none
  output = json.encode(settle(building))
  expect json.decode_strict<Settlement>(output) == settle(building)
  expect output.count(`"households"`) == 1

  expected = `
    {
      "name": "Jensen", "first_day": "2026-01-01", "last_day": "2026-04-30",
      "days": { "measure": "days", "own": 120.00, "all": 365.00 },
      "degree_days": { "measure": "degree_days", "own": 1750.00, "all": 3000.00 },
      "hot_water": 1.000, "units": 58.333,
      "shares": { "fixed": 493.15, "hot_water": 100.00, "heating": 1458.33 },
      "total": 2051.48, "advance_payments": 3000.00, "balance": -948.52,
      "meters": [{
        "meter": 1, "to_divide": 10.000, "hot_water": 1.000,
        "basis": { "source": "measured", "from": 5.000, "to": 6.000 }
      }],
      "radiators": [{
        "device": "A1", "to_divide": 100.000, "units": 58.333,
        "basis": { "source": "estimated", "measure": "degree_days", "own": 1750.00, "all": 3000.00 }
      }]
    }
    `
  expect output.contains(on_one_line(expected))
}
