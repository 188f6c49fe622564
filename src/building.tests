import ./samples { apartment, building_of, radiator, room }

const source = """
  \{
    "name": "Lærkevej 12", "period": "2026", "bill": 10000,
    "rules": \{ "fixed_percent": 30, "hot_water_percent": 20 },
    "apartments": [\{
      "name": "A", "floor_area": 72.5, "advance_payments": 900.25,
      "hot_water_meters": [\{ "start": 0, "end": 12.345 }],
      "rooms": [\{
        "name": "kitchen", "kind": "kitchen", "outside_walls": 2,
        "radiators": [
          \{ "device": "1", "watts": 800, "reading": \{ "count": 412 } },
          \{ "device": "2", "watts": 600, "reading": "failed" }
        ]
      }]
    }]
  }
  """

// Returns why the source is refused after one change to it.
fn refusal(from: Str, to: Str) -> Text {
  _ = Building.from_json(source.replace(from, to)) catch e { return "{e}" }
  "accepted"
}

test "a building is read from JSON" {
  kitchen = room(:kitchen, 2, [radiator("1", 800, :count(412)), radiator("2", 600, :failed)])
  expected = building_of([apartment("A", [kitchen], 72.5, 12.345, 900.25)])
  expect Building.from_json(source) == expected
  expect expected.problem() is none
}

test "a figure that makes no sense is refused, with its place" {
  expect refusal("10000", "-1") == `"bill": must be at least 0`
  expect refusal("10000", "10000.005") == `"bill": must have at most 2 digits after the point`
  expect refusal("72.5", "0") == `"apartments[0].floor_area": must be more than 0`
  expect refusal("900.25", "-900.25") == `"apartments[0].advance_payments": must be at least 0`
  expect refusal(`"start": 0`, `"start": 13`)
    == `"apartments[0].hot_water_meters[0]": end is below start`
  expect refusal("800", "0") == `"apartments[0].rooms[0].radiators[0].watts": must be at least 1`
  expect refusal("412", "-1")
    == `"apartments[0].rooms[0].radiators[0].reading.count": must be at least 0`
  expect refusal(`"A"`, `" "`) == `"apartments[0].name": can't be blank`
  expect refusal(": 30", ": 80.01")
    == `"rules": fixed_percent and hot_water_percent add up to more than 100`
  expect refusal(": 30", ": 80") == "accepted"
}

test "a missing reading isn't taken for a failed device" {
  expect refusal(`, "reading": "failed"`, "")
    == `"apartments[0].rooms[0].radiators[1].reading": is needed`
}

test "a misspelled rule doesn't take its default" {
  expect refusal(": 20", `: 20, "max_estimate_percent": 10`)
    .contains("max_estimate_percent isn't allowed here")
}

test "a building needs an apartment" { expect building_of([]).problem() == :no_apartments }

test "an apartment that's listed twice is refused, however it's spelled" {
  building = building_of([apartment("St. TV.", []), apartment("B", []), apartment("st. tv. ", [])])
  expect building.problem() == :repeated_apartment("st. tv. ")
}

test "a device that's listed twice is refused, even in two apartments" {
  hall = room(:hall, 0, [radiator("7", 500, :count(1))])
  building = building_of([apartment("A", [hall]), apartment("B", [hall])])
  expect building.problem() == :repeated_device("7")
}

test "no room's heat is free" {
  var building = building_of([apartment("A", [room(:hall, 4, [])])])
  building.rules.discount_percent_per_wall = 24.99
  expect building.problem() is none
  building.rules.discount_percent_per_wall = 25
  expect building.problem() == :fully_discounted("A", "hall")
}
