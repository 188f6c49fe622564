import json
import ./settlement { settle }

const households = `
  [
    { "name": "Jensen", "advance_payments": 400 },
    { "name": "Empty", "moved_in": "2026-05-01", "advance_payments": 0 },
    { "name": "Holm", "moved_in": "2026-06-01", "advance_payments": 900.25 }
  ]
  `

const months = "[520, 480, 450, 300, 120, 20, 0, 0, 60, 220, 360, 470]"

const source = """
  \{
    "name": "Lærkevej 12", "period": "2026", "bill": 10000,
    "rules": \{ "fixed_percent": 30, "hot_water_percent": 20 },
    "first_day": "2026-01-01", "last_day": "2026-12-31", "degree_days": {months},
    "apartments": [\{
      "name": "A", "floor_area": 72.5, "households": {households},
      "hot_water_meters": ["failed", \{ "start": 10, "end": 40 }],
      "rooms": [\{
        "name": "kitchen", "kind": "kitchen", "outside_walls": 2,
        "radiators": [
          \{ "device": "1", "watts": 800, "reading": \{ "count": 412 } },
          \{ "device": "2", "watts": 600, "reading": "failed" }
        ]
      }]
    }]
  }
  """

// Returns why a text is refused, either as it's read or as it's settled.
fn verdict(text: Str) -> Text {
  _ = settle(Building.from_json(text)) catch e {
    return match e {
      json.Error(error) => "{error}"
      Problem(problem) => problem.message()
    }
  }

  "accepted"
}

fn refusal(from: Str, to: Str) -> Text { verdict(source.replace(from, to)) }

fn in_a(mistake: Str) -> Text { "in apartment \"A\", {mistake}" }

test "an apartment's payments are those of all its households" {
  expect settle(Building.from_json(source)).statements[0].advance_payments == 1300.25
}

test "an apartment has either advance payments or two or more households" {
  expect refusal(`"households"`, `"advance_payments": 0, "households"`)
    == in_a("advance_payments can't be given beside households")
  expect refusal(households, each("[]", `[{ "name": "Jensen", "advance_payments": 400 }]`))
    == in_a("households must list two or more")

  var building = Building.from_json(source)
  building.apartments[0].households = none
  expect building.problem()?.message() == in_a("advance_payments or households is needed")
}

test "each household has a name of its own, and its own payments" {
  again = each("Jensen", " JENSEN")
  expect refusal("Holm", again) == in_a("households lists the name \"{again}\" twice")
  expect refusal("Holm", " ") == `"apartments[0].households[2].name": can't be blank`

  place = `"apartments[0].households[2].advance_payments": `
  expect refusal(`, "advance_payments": 900.25`, "") == place + "is needed"
  expect refusal("900.25", "-1") == place + "must be at least 0"
  expect refusal("900.25", "14.400")
    == place + "must have at most 2 digits after the point, and no thousands separator"
}

test "two apartments may have households of the same name" {
  var building = Building.from_json(source)
  building.apartments.push(Apartment { ..building.apartments[0], name: "B", rooms: [] })
  expect building.problem() is none
}

test "households' payments that are too large to add up are refused" {
  expect refusal("900.25", "92233720368547358.07") == "accepted"
  expect refusal("900.25", "92233720368547358.08") == "the advance payments are too large to add up"
}

test "all but the first household have moved in" {
  expect refusal(`"Jensen",`, `"Jensen", "moved_in": "2026-01-01",`)
    == in_a(`"Jensen" is the first of the households, and can't have moved_in`)
  expect refusal(`"moved_in": "2026-06-01",`, "") == in_a(`moved_in is needed for "Holm"`)
}

test "everyone stays at least a day" {
  too_early = "must leave the household before at least a day"
  expect refusal("2026-05-01", each("2026-01-02", "2026-05-31")) == "accepted"
  expect refusal("2026-05-01", each("2026-01-01", "2025-05-01"))
    == in_a(`moved_in for "Empty" ` + too_early)
  expect refusal("2026-06-01", each("2026-05-01", "2026-04-30"))
    == in_a(`moved_in for "Holm" ` + too_early)
  expect refusal("2026-06-01", "2026-12-31") == "accepted"
  expect refusal("2026-06-01", "2027-01-01") == in_a(`moved_in for "Holm" is after last_day`)
}

test "a date is a real one, written as 2026-05-01" {
  (date, place) = each(
    ("2026-01-01", "first_day"),
    ("2026-12-31", "last_day"),
    ("2026-05-01", "apartments[0].households[1].moved_in"),
  )
  wrong = each(`"2026-02-29"`, `"2026-5-1"`, `"01-05-2026"`, `"2026-05-01T00:00"`, "20500", "null")
  expect refusal(json.quote(date), wrong).starts_with("\"{place}\": ")
}

test "a building with households needs its dates and degree days" {
  (field, value) =
    each(("first_day", `"2026-01-01"`), ("last_day", `"2026-12-31"`), ("degree_days", months))
  expect refusal("\"{field}\": {value},", "")
    == "{field} is needed, since an apartment lists households"
}

test "a period runs forward for at most 731 days" {
  expect refusal("2026-12-31", "2028-01-01") == "accepted"
  expect refusal("2026-12-31", "2028-01-02") == "first_day to last_day is more than 731 days"
  expect refusal("2026-12-31", "2025-12-31") == "last_day is before first_day"
}

test "degree days are twelve whole numbers from 0 to 9,999" {
  expect refusal("520", "9999") == "accepted"
  expect refusal("520, ", each("", "1, 1, ", "10000, ", "-1, ", "0.5, ", "1.000, ", "null, "))
    .starts_with(`"degree_days`)
}

test "null doesn't stand for a field that's left out" {
  expect refusal(`"Jensen",`, `"Jensen", "moved_in": null,`)
    .starts_with(`"apartments[0].households[0].moved_in": `)
  expect refusal(`"households"`, `"advance_payments": null, "households"`)
    .starts_with(`"apartments[0].advance_payments": `)
}

test "a building without moves may give its dates, which are checked and change nothing" {
  unmoved = source.replace("\"households\": {households}", `"advance_payments": 0`)
  building = Building.from_json(unmoved)
  expect settle(building)
    == settle(Building { ..building, first_day: none, last_day: none, degree_days: none })
  expect verdict(unmoved.replace("2026-12-31", "2025-12-31")) == "last_day is before first_day"
}
