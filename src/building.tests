import ./helpers/samples { apartment, building_of, radiator, room, working }
import ./helpers/sources { refusal, source }

test "a building is read from JSON" {
  kitchen = room(:kitchen, 2, [radiator("1", 800, :count(412)), radiator("2", 600, :failed)])
  expected = building_of([apartment("A", [kitchen], 72.5, 12.345, 900.25)])
  expect Building.from_json(source) == expected
  expect expected.problem() is none
}

test "a figure that makes no sense is refused, with its place" {
  expect refusal("10000", "-1") == `"bill": must be at least 0`
  expect refusal("10000", "10000.005") == `"bill": must have at most 2 digits after the point`
  expect refusal("72.5", "0") == `"apartments[0].floor_area": must be more than 0`
  expect refusal("900.25", "-900.25") == `"apartments[0].advance_payments": must be at least 0`
  expect refusal(`"start": 0`, `"start": 13`)
    == `"apartments[0].hot_water_meters[0]": end is below start`
  expect refusal(`"start": 0`, `"start": -0.001`)
    == `"apartments[0].hot_water_meters[0].start": must be at least 0`
  expect refusal("800", "0") == `"apartments[0].rooms[0].radiators[0].watts": must be at least 1`
  expect refusal("412", "-1")
    == `"apartments[0].rooms[0].radiators[0].reading.count": must be at least 0`
  expect refusal(`"A"`, `" "`) == `"apartments[0].name": can't be blank`
  expect refusal(": 30", ": 80.01")
    == `"rules": fixed_percent and hot_water_percent add up to more than 100`
  expect refusal(": 30", ": 80") == "accepted"
}

test "a missing reading isn't taken for a failed device" {
  expect refusal(`, "reading": "failed"`, "")
    == `"apartments[0].rooms[0].radiators[1].reading": is needed`
}

const meter = `{ "start": 0, "end": 12.345 }`

test "any meter may be listed as failed, and is written back that way" {
  building = Building.from_json(source.replace(meter, `"failed", ` + meter + `, "failed"`))
  expect building.apartments[0].hot_water_meters == [:failed, working(12.345), :failed]
  expect json.encode(building).contains(`["failed",{"start":0.000,"end":12.345},"failed"]`)
}

test "nothing but the word `failed` is taken for a failed meter" {
  place = `"apartments[0].hot_water_meters[0]": `
  expect refusal(meter, json.quote(each("broken", "Failed", "failed ", "working", "")))
    == place + `must be "failed", or have a start and an end`
  expect refusal(meter, each("null", "0", "false", `["failed"]`, `{ "failed": true }`))
    .starts_with(place)
  expect refusal(`"end": 12.345`, `"end": 12.345, "failed": true`)
    == place + "line 6: the name at column 55 isn't allowed here"
}

test "nothing that's left out is guessed" {
  (field, place) = each(
    (`"period": "2026", `, "period"),
    (` "bill": 10000,`, "bill"),
    (`"fixed_percent": 30, `, "rules.fixed_percent"),
    (`, "hot_water_percent": 20`, "rules.hot_water_percent"),
    (`"floor_area": 72.5, `, "apartments[0].floor_area"),
    (`"advance_payments": 900.25,`, "apartments[0].advance_payments"),
    (`"hot_water_meters": [{ "start": 0, "end": 12.345 }],`, "apartments[0].hot_water_meters"),
    (`"start": 0, `, "apartments[0].hot_water_meters[0].start"),
    (`, "end": 12.345`, "apartments[0].hot_water_meters[0].end"),
    (`"kind": "kitchen", `, "apartments[0].rooms[0].kind"),
    (`"outside_walls": 2,`, "apartments[0].rooms[0].outside_walls"),
    (`"watts": 800, `, "apartments[0].rooms[0].radiators[0].watts"),
  )
  expect refusal(field, "") == "\"{place}\": is needed"
}

test "a device can't be given both a count and a failure" {
  expect refusal(`"reading": "failed"`, `"reading": { "count": 9 }, "reading": "failed"`)
    == `"apartments[0].rooms[0].radiators[1].reading": appears twice`
  expect refusal(`"count": 412`, `"count": 412, "failed": true`)
    == `"apartments[0].rooms[0].radiators[0].reading.count": isn't valid`
}

test "a figure is never rounded as it's read" {
  expect refusal("72.5", "72.505")
    == `"apartments[0].floor_area": must have at most 2 digits after the point`
  expect refusal("12.345", "12.3456")
    == `"apartments[0].hot_water_meters[0].end": must have at most 3 digits after the point`
  expect refusal(": 30", ": 30.001")
    == `"rules.fixed_percent": must have at most 2 digits after the point`
  expect refusal("412", "412.5")
    == `"apartments[0].rooms[0].radiators[0].reading.count": must be a whole number`
  expect refusal("800", "800.5")
    == `"apartments[0].rooms[0].radiators[0].watts": must be a whole number`
}

test "a misspelled rule doesn't take its default" {
  expect refusal(": 20", `: 20, "max_estimate_percent": 10`)
    .contains("max_estimate_percent isn't allowed here")
}

test "a building needs an apartment" { expect building_of([]).problem() == :no_apartments }

test "an apartment that's listed twice is refused, however it's spelled" {
  building = building_of([apartment("St. TV.", []), apartment("B", []), apartment("st. tv. ", [])])
  expect building.problem() == :repeated_apartment("st. tv. ")
}

test "a device that's listed twice is refused, even in two apartments" {
  hall = room(:hall, 0, [radiator("7", 500, :count(1))])
  building = building_of([apartment("A", [hall]), apartment("B", [hall])])
  expect building.problem() == :repeated_device("7")
}

// A room has two devices with these numbers.
fn two_devices(first: Str, second: Str) -> Building {
  hall = room(:hall, 0, [radiator(first, 500, :count(1)), radiator(second, 500, :failed)])
  building_of([apartment("A", [hall])])
}

test "case and spaces around a device's number don't make it another device" {
  again = each("å 7", "Å 7", " Å 7", "Å 7\t", "A\u{30a} 7")
  expect two_devices("Å 7", again).problem() == :repeated_device(again)
}

test "numbers that differ by more than case and outer spaces are different devices" {
  expect two_devices("Å 7", each("A 7", "Å7", "Å 07", "Å 70")).problem() is none
}

test "a device may have an apartment's name" { expect two_devices("A", "B").problem() is none }

test "no room's heat is free" {
  var building = building_of([apartment("A", [room(:hall, 4, [])])])
  building.rules.discount_percent_per_wall = 24.99
  expect building.problem() is none
  building.rules.discount_percent_per_wall = 25
  expect building.problem() == :fully_discounted("A", "hall")
}

test "a refusal says what to mend" {
  expect Problem.no_apartments.message() == "the building has no apartments"
  expect Problem.repeated_apartment("A").message() == `apartment "A" is listed twice`
  expect Problem.repeated_device("7").message() == `device "7" is listed twice`
  expect Problem.no_reading("7").message() == `reading is needed for device "7"`
  expect Problem.fully_discounted("A", "hall").message()
    == `room "hall" in apartment "A" would get a discount of 100% or more`
  expect Total.all.map(total => Problem.too_large(total).message()) == [
    "the floor areas are too large to add up",
    "the hot water readings are too large to add up",
    "the advance payments are too large to add up",
    "the radiator sizes and counts are too large to add up",
  ]
}
