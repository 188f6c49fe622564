// Checks what a building says about its moves, and lists what was read at them.

import time { Date }
import unicode
import ./building {
  Apartment, AtMove, Building, Count, CubicMeters, Household, Meter, MeterEntry, Name, Problem,
  Radiator, are_distinct, are_keys_of,
}

pub table PeriodMistake | description: Str {
  no_first_day          | "first_day is needed, since an apartment lists households"
  no_last_day           | "last_day is needed, since an apartment lists households"
  no_degree_days        | "degree_days is needed, since an apartment lists households"
  backward              | "last_day is before first_day"
  too_long              | "first_day to last_day is more than 731 days"
}

// A case that's about one household holds its name.
pub type MoveMistake =
  | no_payments
  | payments_beside_households
  | too_few_households
  | repeated_household(Text)
  | first_moved_in(Text)
  | no_moved_in(Text)
  | moved_in_too_early(Text)
  | moved_in_too_late(Text)
  | meter_readings(number: Int, mistake: ReadingsMistake)  // The first meter is number 1.
  | device_readings(device: Text, mistake: ReadingsMistake)

// What's wrong with a meter's or a radiator's `at_moves`.
pub table ReadingsMistake | description: Str {
  nobody_moved            | "can't be given, since the apartment lists no households"
  failed                  | "can't be given, since the device failed"
  no_reading              | "can't be given, since the device has no reading"
  wrong_size              | "must have one entry for each move"
  out_of_order            | "must never fall, and must lie between the period's first and last readings"
}

pub fn MoveMistake.description(self) -> Text {
  match self {
    :no_payments => "advance_payments or households is needed"
    :payments_beside_households => "advance_payments can't be given beside households"
    :too_few_households => "households must list two or more"
    :repeated_household(name) => "households lists the name \"{name}\" twice"
    :first_moved_in(name) => "\"{name}\" is the first of the households, and can't have moved_in"
    :no_moved_in(name) => "moved_in is needed for \"{name}\""
    :moved_in_too_early(name) =>
      "moved_in for \"{name}\" must leave the household before at least a day"
    :moved_in_too_late(name) => "moved_in for \"{name}\" is after last_day"
    :meter_readings(number, mistake) => "at_moves of meter {number} {mistake.description}"
    :device_readings(device, mistake) => "at_moves of device \"{device}\" {mistake.description}"
  }
}

// Returns the first mistake in the building's dates or in an apartment's moves, if there is one.
pub fn move_problem(building: Building) -> Problem? {
  claim (result is none) == are_moves_valid(building)

  if period_mistake(building) is some(mistake) { return :bad_period(mistake) }
  for apartment in building.apartments {
    found = households_mistake(apartment, building) else at_moves_mistake(apartment)
    if found is some(mistake) { return :bad_move(apartment.name, mistake) }
  }

  none
}

fn period_mistake(building: Building) -> PeriodMistake? {
  claim (result is none) == is_period_valid(building)

  if building.apartments.any(apartment => apartment.households is not none) {
    if building.first_day is none { return :no_first_day }
    if building.last_day is none { return :no_last_day }
    if building.degree_days is none { return :no_degree_days }
  }

  days = time.days_between(try building.first_day, try building.last_day) + 1
  if days < 1 { :backward } else if days > 731 { :too_long } else { none }
}

fn households_mistake(apartment: Apartment, building: Building) -> MoveMistake? {
  claim (result is none) == are_households_valid(apartment, building)

  households = apartment.households else {
    // `Building.from_json` refuses this first, but not every building is read by that.
    return if apartment.advance_payments is none { :no_payments } else { none }
  }

  if apartment.advance_payments is not none { return :payments_beside_households }
  if households.size < 2 { return :too_few_households }
  first_day = building.first_day else panic("the period was checked")
  last_day = building.last_day else panic("the period was checked")
  repeated_name(households) else date_mistake(households, first_day, last_day)
}

fn repeated_name(households: [Household]) -> MoveMistake? {
  claim (result is none) == are_distinct(names_of(households))

  var names = Set<Text>()
  for h, household in households {
    invariant are_keys_of(names, names_of(households[..h]))

    if not names.add(unicode.name_key(household.name)) {
      return :repeated_household(household.name)
    }
  }

  none
}

// Everyone has to stay at least a day.
fn date_mistake(households: [Household], first_day: Date, last_day: Date) -> MoveMistake? {
  claim (result is none) == stay_a_day_each(households, first_day, last_day)

  if households[0].moved_in is not none { return :first_moved_in(households[0].name) }
  var previous = first_day
  for household in households[1..] {
    moved_in = household.moved_in else return :no_moved_in(household.name)
    if moved_in <= previous { return :moved_in_too_early(household.name) }
    if moved_in > last_day { return :moved_in_too_late(household.name) }
    previous = moved_in
  }

  none
}

fn at_moves_mistake(apartment: Apartment) -> MoveMistake? {
  claim (result is none) == are_at_moves_valid(apartment)

  for i, entry in apartment.hot_water_meters {
    :working(meter) = entry else continue
    entries = meter.at_moves else continue
    found =
      size_mistake(entries.size, apartment) else order_mistake(meter_readings(meter, entries.size))
    if found is some(mistake) { return :meter_readings(i + 1, mistake) }
  }

  for room in apartment.rooms {
    for radiator in room.radiators {
      entries = radiator.at_moves else continue
      reading = radiator.reading else return :device_readings(radiator.device, :no_reading)
      :count(count) = reading else return :device_readings(radiator.device, :failed)
      found = size_mistake(entries.size, apartment)
        else order_mistake(device_readings(radiator, count, entries.size))
      if found is some(mistake) { return :device_readings(radiator.device, mistake) }
    }
  }

  none
}

fn size_mistake(entries: Int, apartment: Apartment) -> ReadingsMistake? {
  households = apartment.households else return :nobody_moved
  if entries == households.size - 1 { none } else { :wrong_size }
}

fn order_mistake(readings: [Int?]) -> ReadingsMistake? {
  claim (result is none) == never_fall(readings)

  if readings.filter_map(reading => reading).is_sorted() { none } else { :out_of_order }
}

// Returns the liters that a meter showed as the period began, at each move and as it ended. An
// unread move has none.
pub fn meter_readings(meter: Meter, moves: Size) -> List<Int?> {
  require meter.at_moves is none or meter.at_moves?.size == moves
  claim result == shown_by(meter, moves)

  entries = meter.at_moves else List.filled(moves, AtMove<CubicMeters>.unread)
  at_moves = entries.map(entry => if entry is :read(shown) { some(shown.units) } else { none })
  [some(meter.start.units)] + at_moves + [some(meter.end.units)]
}

// The same for a working device, which counts from 0 to `count`.
pub fn device_readings(radiator: Radiator, count: Count, moves: Size) -> List<Int?> {
  require radiator.at_moves is none or radiator.at_moves?.size == moves
  claim result == counted_by(radiator, count, moves)

  entries = radiator.at_moves else List.filled(moves, AtMove<Count>.unread)
  at_moves = entries.map(entry => if entry is :read(counted) { some(Int(counted)) } else { none })
  [some(0)] + at_moves + [some(Int(count))]
}

// The terms of the claims about moves.

pub spec fn are_moves_valid(building: Building) -> Bool {
  opaque
  is_period_valid(building) and every apartment in building.apartments {
    are_households_valid(apartment, building) and are_at_moves_valid(apartment)
  }
}

spec fn is_period_valid(building: Building) -> Bool {
  has_moves = any apartment in building.apartments { apartment.households is not none }
  if building.first_day is some(first) and building.last_day is some(last) {
    0 <= time.epoch_day(last) - time.epoch_day(first) <= 730
      and (building.degree_days is not none or not has_moves)
  } else {
    not has_moves
  }
}

spec fn are_households_valid(apartment: Apartment, building: Building) -> Bool {
  households = apartment.households else return apartment.advance_payments is not none
  apartment.advance_payments is none
    and households.size >= 2
    and are_distinct(names_of(households))
    and building.first_day is some(first)
    and building.last_day is some(last)
    and stay_a_day_each(households, first, last)
}

spec fn names_of(households: [Household]) -> [Name] { households.map(household => household.name) }

spec fn stay_a_day_each(households: [Household], first_day: Date, last_day: Date) -> Bool {
  households.size > 0 and households[0].moved_in is none and every h in 1..households.size {
    households[h].moved_in is some(day)
      and (households[h - 1].moved_in else first_day) < day
      and day <= last_day
  }
}

spec fn are_at_moves_valid(apartment: Apartment) -> Bool {
  (every entry in apartment.hot_water_meters { is_meter_valid(entry, apartment) })
    and every room in apartment.rooms {
      every radiator in room.radiators { is_radiator_valid(radiator, apartment) }
    }
}

spec fn is_meter_valid(entry: MeterEntry, apartment: Apartment) -> Bool {
  :working(meter) = entry else return true
  entries = meter.at_moves else return true
  apartment.households is some(households)
    and entries.size == households.size - 1
    and never_fall(shown_by(meter, entries.size))
}

spec fn is_radiator_valid(radiator: Radiator, apartment: Apartment) -> Bool {
  entries = radiator.at_moves else return true
  apartment.households is some(households)
    and entries.size == households.size - 1
    and radiator.reading is some(:count(count))
    and never_fall(counted_by(radiator, count, entries.size))
}

spec fn never_fall(readings: [Int?]) -> Bool {
  every j in 0..readings.size {
    every i in 0..j {
      if readings[i] is some(earlier) and readings[j] is some(later) { earlier <= later }
    }
  }
}

// What was read as each household came, and last as the period ended.
pub spec fn shown_by(meter: Meter, moves: Int) -> [Int?] {
  range_list(0, moves + 2).map(at => {
    if at == 0 { return some(meter.start.units) }
    if at > moves { return some(meter.end.units) }
    if meter.at_moves?.get(at - 1) is some(:read(shown)) { some(shown.units) } else { none }
  })
}

pub spec fn counted_by(radiator: Radiator, count: Int, moves: Int) -> [Int?] {
  range_list(0, moves + 2).map(at => {
    if at == 0 { return some(0) }
    if at > moves { return some(count) }
    if radiator.at_moves?.get(at - 1) is some(:read(counted)) { some(Int(counted)) } else { none }
  })
}
