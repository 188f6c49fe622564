import json
import ./settle { settle }
import ./helpers/fixtures { beside_failures }
import ./helpers/sources {
  degree_days_json, households_json, in_a, move_refusal, source_with_moves, verdict,
}

test "an apartment's payments are those of all its households" {
  expect settle(Building.from_json(source_with_moves)).statements[0].advance_payments == 1300.25
}

test "an apartment has either advance payments or two or more households" {
  expect move_refusal(`"households"`, `"advance_payments": 0, "households"`)
    == in_a("advance_payments can't be given beside households")
  expect move_refusal(
    households_json,
    each("[]", `[{ "name": "Jensen", "advance_payments": 400 }]`),
  ) == in_a("households must list two or more")

  var building = Building.from_json(source_with_moves)
  building.apartments[0].households = none
  expect building.problem()?.message() == in_a("advance_payments or households is needed")
}

test "each household has a name of its own, and its own payments" {
  again = each("Jensen", " JENSEN")
  expect move_refusal("Holm", again) == in_a("households lists the name \"{again}\" twice")
  expect move_refusal("Holm", " ") == `"apartments[0].households[2].name": can't be blank`

  place = `"apartments[0].households[2].advance_payments": `
  expect move_refusal(`, "advance_payments": 900.25`, "") == place + "is needed"
  expect move_refusal("900.25", "-1") == place + "must be at least 0"
}

test "two apartments may have households of the same name" {
  var building = Building.from_json(source_with_moves)
  building.apartments.push(Apartment { ..building.apartments[0], name: "B", rooms: [] })
  expect building.problem() is none
}

test "households' payments that are too large to add up are refused" {
  expect move_refusal("900.25", "92233720368547358.07") == "accepted"
  expect move_refusal("900.25", "92233720368547358.08")
    == "the advance payments are too large to add up"
}

test "all but the first household have moved in" {
  expect move_refusal(`"Jensen",`, `"Jensen", "moved_in": "2026-01-01",`)
    == in_a(`"Jensen" is the first of the households, and can't have moved_in`)
  expect move_refusal(`"moved_in": "2026-06-01",`, "") == in_a(`moved_in is needed for "Holm"`)
}

test "everyone stays at least a day" {
  too_early = "must leave the household before at least a day"
  expect move_refusal("2026-05-01", each("2026-01-02", "2026-05-31")) == "accepted"
  expect move_refusal("2026-05-01", each("2026-01-01", "2025-05-01"))
    == in_a(`moved_in for "Empty" ` + too_early)
  expect move_refusal("2026-06-01", each("2026-05-01", "2026-04-30"))
    == in_a(`moved_in for "Holm" ` + too_early)
  expect move_refusal("2026-06-01", "2026-12-31") == "accepted"
  expect move_refusal("2026-06-01", "2027-01-01") == in_a(`moved_in for "Holm" is after last_day`)
}

test "a move on the period's first day is refused" {
  expect settle(beside_failures("2026-01-01", 2500)) fails problem
    and problem.message().contains("moved_in")
}

test "a date is a real one, written as 2026-05-01" {
  (date, place) = each(
    ("2026-01-01", "first_day"),
    ("2026-12-31", "last_day"),
    ("2026-05-01", "apartments[0].households[1].moved_in"),
  )
  wrong = each(`"2026-02-29"`, `"2026-5-1"`, `"01-05-2026"`, `"2026-05-01T00:00"`, "20500", "null")
  expect move_refusal(json.quote(date), wrong).starts_with("\"{place}\": ")
}

test "a building with households needs its dates and degree days" {
  (field, value) = each(
    ("first_day", `"2026-01-01"`),
    ("last_day", `"2026-12-31"`),
    ("degree_days", degree_days_json),
  )
  expect move_refusal("\"{field}\": {value},", "")
    == "{field} is needed, since an apartment lists households"
}

test "a period runs forward for at most 731 days" {
  expect move_refusal("2026-12-31", "2028-01-01") == "accepted"
  expect move_refusal("2026-12-31", "2028-01-02") == "first_day to last_day is more than 731 days"
  expect move_refusal("2026-12-31", "2025-12-31") == "last_day is before first_day"
}

test "degree days are twelve whole numbers from 0 to 9,999" {
  expect move_refusal("520", "9999") == "accepted"
  expect move_refusal("520, ", each("", "1, 1, ", "10000, ", "-1, ", "0.5, ", "1.000, ", "null, "))
    .starts_with(`"degree_days`)
}

test "null doesn't stand for a field that's left out" {
  expect move_refusal(`"Jensen",`, `"Jensen", "moved_in": null,`)
    .starts_with(`"apartments[0].households[0].moved_in": `)
  expect move_refusal(`"households"`, `"advance_payments": null, "households"`)
    .starts_with(`"apartments[0].advance_payments": `)
}

test "a building without moves may give its dates, which are checked and change nothing" {
  unmoved = source_with_moves.replace("\"households\": {households_json}", `"advance_payments": 0`)
  building = Building.from_json(unmoved)
  expect settle(building)
    == settle(Building { ..building, first_day: none, last_day: none, degree_days: none })
  expect verdict(unmoved.replace("2026-12-31", "2025-12-31")) == "last_day is before first_day"
}

fn with_meter(at_moves: Str) -> Text {
  source_with_moves.replace(`"end": 40`, "\"end\": 40, \"at_moves\": {at_moves}")
}

fn with_device(at_moves: Str) -> Text {
  source_with_moves.replace(`"watts": 800`, "\"watts\": 800, \"at_moves\": {at_moves}")
}

test "a move is read or unread, and is written back that way" {
  metered = Building.from_json(with_meter(`["unread", 12.345]`))
  expect metered.apartments[0].hot_water_meters[1] is :working(meter)
    and meter_readings(meter, 2) == [10_000, none, 12_345, 40_000]
  expect json.encode(metered).contains(`"at_moves":["unread",12.345]`)

  radiator = Building.from_json(with_device(`[7, "unread"]`)).apartments[0].rooms[0].radiators[0]
  expect device_readings(radiator, 412, 2) == [0, 7, none, 412]
}

test "without at_moves, every move is unread" {
  expect meter_readings(Meter { start: 1, end: 2 }, 2) == [1000, none, none, 2000]
  expect device_readings(Radiator { device: "1", watts: 1, reading: :count(5) }, 5, 1)
    == [0, none, 5]
}

test "at_moves has an entry for each move" {
  wrong = each("[]", "[20]", `[20, 30, "unread"]`)
  expect verdict(with_meter(wrong)) == in_a("at_moves of meter 2 must have one entry for each move")
  expect verdict(with_device(wrong))
    == in_a(`at_moves of device "1" must have one entry for each move`)
}

const out_of_order = " must never fall, and must lie between the period's first and last readings"

test "a meter's readings never fall, and lie between its start and end" {
  expect verdict(with_meter(each("[10, 10]", "[10, 40]", `[40, "unread"]`))) == "accepted"
  expect verdict(
    with_meter(
      each("[9.999, 20]", "[20, 19.999]", `["unread", 40.001]`, `["unread", 9]`, `[41, "unread"]`)
    )
  ) == in_a("at_moves of meter 2" + out_of_order)
}

test "a device's counts never fall, and go no higher than its count" {
  expect verdict(with_device(each("[0, 0]", "[0, 412]", `["unread", 412]`))) == "accepted"
  expect verdict(with_device(each("[20, 19]", "[0, 413]", `[413, "unread"]`)))
    == in_a(`at_moves of device "1"` + out_of_order)
}

test "a count at a move that's above the period's is refused" {
  expect settle(beside_failures("2026-05-01", 3001)) fails problem
    and problem.message().contains("at_moves")
}

test "nothing but a reading or the word `unread` is taken for an entry of at_moves" {
  wrong = each(`"failed"`, `"Unread"`, "null", "-1", "20.0001", "true", "[20]")
  expect verdict(with_meter("[10, {wrong}]"))
    .starts_with(`"apartments[0].hot_water_meters[1].at_moves[1]": `)
  expect verdict(with_device("[10, {each(wrong, "1.000", "20.5")}]"))
    .starts_with(`"apartments[0].rooms[0].radiators[0].at_moves[1]": `)
}

test "at_moves is a list" {
  wrong = each("null", "20", `"unread"`)
  expect verdict(with_meter(wrong)).starts_with(`"apartments[0].hot_water_meters[1].at_moves": `)
  expect verdict(with_device(wrong)).starts_with(`"apartments[0].rooms[0].radiators[0].at_moves": `)
}

test "a failed device can't have at_moves" {
  expect move_refusal(`"watts": 600`, `"watts": 600, "at_moves": ["unread", "unread"]`)
    == in_a(`at_moves of device "2" can't be given, since the device failed`)
}

test "an apartment where nobody moved can't have at_moves" {
  entries = each("[]", "[20]")
  (text, place) = each((with_meter(entries), "meter 2"), (with_device(entries), "device \"1\""))
  expect verdict(text.replace("\"households\": {households_json}", `"advance_payments": 0`))
    == in_a("at_moves of {place} can't be given, since the apartment lists no households")
}
