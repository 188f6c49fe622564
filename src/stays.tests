import ./helpers/samples { building_of, date, dated, household }

fn stays(first_day: Str, moves: [Str], last_day: Str) -> List<Stay> {
  calendar = calendar_of(dated(building_of([]), first_day, last_day)) else panic("it has dates")
  calendar.stays_of([household("first", 0)] + moves.map(day => household(day, 0, day)))
}

test "a stay ends the day before the next begins" {
  found = stays("2027-07-01", ["2027-07-02", "2028-03-01", "2028-06-30"], "2028-06-30")
  expect found.map(stay => (stay.first_day, stay.last_day, stay.days)) == [
    (date("2027-07-01"), date("2027-07-01"), 1),
    (date("2027-07-02"), date("2028-02-29"), 243),
    (date("2028-03-01"), date("2028-06-29"), 121),
    (date("2028-06-30"), date("2028-06-30"), 1),
  ]
}

test "a month's degree days are spread evenly over its days, and none is lost" {
  (year, february) = each((2026, 28), (2028, 29))
  [before, after] = stays("{year}-01-01", ["{year}-02-02"], "{year}-12-31") else panic("two stays")
  expect before.degree_day_steps * february == (520 * february + 480) * steps_per_degree_day
  expect before.degree_day_steps + after.degree_day_steps == 3000 * steps_per_degree_day
}

test "a period that starts or ends inside a month has only those days' part of it" {
  weights = weigh(stays("2026-04-21", ["2026-05-01"], "2027-04-15"), :degree_days)
  expect weights.portion(0) == Portion { measure: :degree_days, own: 100, all: 2950 }
}

test "degree days are shown to the nearest hundredth" {
  weights = weigh(stays("2026-01-01", ["2026-10-16"], "2026-12-31"), :degree_days)
  expect [weights.portion(0).own, weights.portion(1).own] == [2056.45, 943.55]
}

test "days stand in for degree days only if nobody has any" {
  found = stays("2026-07-01", ["2026-07-21", "2026-09-01"], "2026-09-01")
  expect weigh(found[..2], :degree_days).portion(0) == Portion { measure: :days, own: 20, all: 62 }
  expect weigh(found, :degree_days).portion(0) == Portion { measure: :degree_days, own: 0, all: 2 }
  expect weigh(found, :days).portion(0) == Portion { measure: :days, own: 20, all: 63 }
}
