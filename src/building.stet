// What the housing association supplies: the bill, its rules, and each apartment's readings.

import json { Json }
import time { Date }
import unicode
import ./hundredths { Hundredths }
import ./meters { building_liters, liters_billed, spec_measured_liters }
import ./moves { MoveMistake, PeriodMistake, are_moves_valid, move_problem }

// What a figure with two decimal places measures.
pub type Money {}
pub type Proportion {}
pub type Area {}

pub type Kroner = Hundredths<Money>
pub type Amount = Kroner where it >= 0
pub type Percent = Hundredths<Proportion> where 0 <= it <= 100
pub type SquareMeters = Hundredths<Area> where it > 0
pub type CubicMeters = Decimal(3) where it >= 0
pub type Watts = Int where it >= 1
pub type Count = Int where it >= 0
pub type DegreeDays = Int where 0 <= it <= 9999
pub type Name = Text where not it.is_blank(), "can't be blank"

pub data Building {
  name: Name,
  period: Name,
  bill: Amount,
  rules: Rules,
  apartments: List<Apartment>,

  // These are needed if an apartment lists households. Both days are in the period.
  first_day: Date? = none,
  last_day: Date? = none,
  degree_days: [DegreeDays; 12]? = none,  // for each month, January first
}

// Heating is the part of the bill that's left after the fixed part and hot water.
pub data Rules {
  fixed_percent: Percent,
  hot_water_percent: Percent,
  discount_percent_per_wall: Percent = 5,
  max_estimated_percent: Percent = 25,  // of the radiator size, and for hot water of the floor area
}
  where fixed_percent.units + hot_water_percent.units <= 100_00,
    "fixed_percent and hot_water_percent add up to more than 100"

// It has either `advance_payments` or, if people moved, `households`.
pub data Apartment {
  name: Name,
  floor_area: SquareMeters,
  advance_payments: Amount? = none,
  households: List<Household>? = none,
  hot_water_meters: List<MeterEntry>,
  rooms: List<Room>,
  no_access: Bool = false,  // Nobody could get in, so its radiators needn't have a reading.
}

// Returns the places of a room and of its radiator, for the first that lacks a reading it needs.
fn Apartment.missing_reading(self) -> (Int, Int)? {
  claim (result is none) == has_needed_readings(self)

  if @no_access { return none }
  for r, room in @rooms {
    for i, radiator in room.radiators {
      if radiator.reading is none { return (r, i) }
    }
  }

  none
}

// All but an apartment's first household have `moved_in`, which is their first day.
pub data Household { name: Name, moved_in: Date? = none, advance_payments: Amount }

// Returns the øre that were paid in advance for the apartment, by all who lived there.
internal fn Apartment.paid(self) -> i128 {
  claim result == paid_for(self)

  var paid: i128 = @advance_payments?.units else 0
  for household in @households else [] { paid += household.advance_payments.units }
  paid
}

// What a meter showed at each end of the period. One that was replaced is listed as two.
pub data Meter { start: CubicMeters, end: CubicMeters, at_moves: List<AtMove<CubicMeters>>? = none }
  where start <= end, "end is below start"

// What a meter showed at a move, or what a radiator's device had counted since the period began.
// Without `at_moves`, every move is unread.
pub type AtMove<Figure: Plain> = read(Figure) | unread

// In JSON, that's a number or the word "unread".
type WrittenAtMove<Figure: Plain> = figure(Figure) | word(UnreadWord)
type UnreadWord = Text where it == "unread", "must be \"unread\" or a number"

WrittenAtMove<Figure: Plain + Json> is Json { tag = :untagged }

pub AtMove<Figure: Plain> is StandIn {
  fn stand_in(self) -> WrittenAtMove<Figure> {
    if self is :read(figure) { :figure(figure) } else { :word("unread") }
  }

  fn from_stand_in(take written: WrittenAtMove<Figure>) -> AtMove<Figure>? {
    if written is :figure(figure) { :read(figure) } else { :unread }
  }
}

// As with a radiator's device, a failure has to be stated.
pub type MeterEntry = working(Meter) | failed

// Returns what the meter measured, which is nothing if it failed.
internal fn MeterEntry.liters(self) -> Int {
  if self is :working(meter) { meter.end.units - meter.start.units } else { 0 }
}

// In JSON, an entry is a meter's two readings or the word "failed", with no tag around either.
type WrittenEntry = readings(Meter) | word(FailedWord)
type FailedWord = Text where it == "failed", "must be \"failed\", or have a start and an end"

WrittenEntry is Json { tag = :untagged }

pub MeterEntry is StandIn {
  fn stand_in(self) -> WrittenEntry {
    if self is :working(meter) { :readings(meter) } else { :word("failed") }
  }

  fn from_stand_in(take written: WrittenEntry) -> MeterEntry? {
    if written is :readings(meter) { :working(meter) } else { :failed }
  }
}

pub data Room { name: Name, kind: RoomKind, outside_walls: u8, radiators: List<Radiator> }

pub table RoomKind | plural: Str {
  living_room      | "living rooms"
  bedroom          | "bedrooms"
  kitchen          | "kitchens"
  bathroom         | "bathrooms"
  hall             | "halls"
  other            | "other rooms"
}

// `watts` is the radiator's rated output, which stands for its size.
pub data Radiator {
  device: Name,
  watts: Watts,
  reading: Reading? = none,  // needed unless there was no access to the apartment
  at_moves: List<AtMove<Count>>? = none,
}

// Returns none if the device failed or wasn't read, and those two are billed alike.
internal fn Radiator.count(self) -> Count? {
  if @reading is some(:count(count)) { count } else { none }
}

// A failure has to be stated, so that a count that was left out by mistake is never estimated.
pub type Reading = count(Count) | failed

pub Building is Json { null_is_none = false }
pub Apartment is Json { null_is_none = false }
pub Household is Json { null_is_none = false }
pub Meter is Json { null_is_none = false }
pub Radiator is Json { null_is_none = false }

// Reads a building from JSON. An unknown field is refused, since a misspelled rule would otherwise
// silently take its default.
pub fn Building.from_json(source: [u8]) -> Building fails json.Error {
  building = json.decode_strict<Building>(source)
  refuse_missing_fields(building, source)
  building
}

// A reading is needed unless there was no access, and payments unless people moved. Both fields are
// optional in their types, so the decoder lets them be left out. This refuses them in the decoder's
// words, by their place in the file, and parses the source again because only its nodes know that
// place. `Building.problem` refuses both too, for a building that wasn't read here.
fn refuse_missing_fields(building: Building, source: [u8]) fails json.Error {
  written = json.parse(source)
  for a, apartment in building.apartments {
    (r, i) = apartment.missing_reading() else continue
    radiator = written.at("apartments").item(a).at("rooms").item(r).at("radiators").item(i)
    fail radiator.at("reading").error("is needed")
  }

  for apartment in written.at("apartments").items() {
    payments = apartment.at("advance_payments")
    if apartment.get("households") is none and not payments.has_value() {
      fail payments.error("is needed")
    }
  }
}

// Why a building can't be settled.
pub type Problem =
  | no_apartments
  | repeated_apartment(Text)
  | repeated_device(Text)
  | no_reading(device: Text)
  | fully_discounted(apartment: Text, room: Text)
  | bad_period(PeriodMistake)
  | bad_move(apartment: Text, mistake: MoveMistake)
  | too_large(Total)

pub table Total    | description: Str {
  floor_area       | "floor areas"
  hot_water        | "hot water readings"
  advance_payments | "advance payments"
  radiators        | "radiator sizes and counts"
}

pub fn Problem.message(self) -> Text {
  match self {
    :no_apartments => "the building has no apartments"
    :repeated_apartment(name) => "apartment \"{name}\" is listed twice"
    :repeated_device(device) => "device \"{device}\" is listed twice"
    :no_reading(device) => "reading is needed for device \"{device}\""
    :fully_discounted(apartment, room) =>
      "room \"{room}\" in apartment \"{apartment}\" would get a discount of 100% or more"
    :bad_period(mistake) => mistake.description
    :bad_move(apartment, mistake) => "in apartment \"{apartment}\", {mistake.description()}"
    :too_large(total) => "the {total.description} are too large to add up"
  }
}

// Returns the first reason why this building can't be settled, if there is one.
pub fn Building.problem(self) -> Problem? {
  // Nothing else is refused, and none of these gets through.
  claim (result is none)
    == (@apartments.size > 0
      and are_distinct(names_of(@apartments))
      and are_distinct(devices_on(radiators_of(@apartments)))
      and (every apartment in @apartments { are_paid_for(apartment.rooms, @rules) })
      and (every apartment in @apartments { has_needed_readings(apartment) })
      and are_moves_valid(self)
      and totals_fit(@apartments))

  if @apartments.is_empty() { return :no_apartments }

  var names = Set<Text>(), devices = Set<Text>()
  for a, apartment in @apartments {
    invariant are_keys_of(names, names_of(@apartments[..a]))

    // The inner loops say the same, up to a room and then up to a radiator.
    invariant are_keys_of(devices, devices_on(radiators_of(@apartments[..a])))

    spec earlier = radiators_of(@apartments[..a])
    if not names.add(unicode.name_key(apartment.name)) {
      prove not are_distinct(names_of(@apartments))
      return :repeated_apartment(apartment.name)
    }

    for r, room in apartment.rooms {
      invariant are_keys_of(devices, devices_on(earlier + radiators_in(apartment.rooms[..r])))

      spec before_room = earlier + radiators_in(apartment.rooms[..r])
      if @rules.discount_for(room) is none { return :fully_discounted(apartment.name, room.name) }
      for i, radiator in room.radiators {
        invariant are_keys_of(devices, devices_on(before_room + room.radiators[..i]))

        if not devices.add(unicode.name_key(radiator.device)) {
          // A repeat among the radiators so far is a repeat among them all.
          spec seen = before_room + room.radiators[..i + 1]
          proof is_start_of_radiators(@apartments, a, r, i)
          prove not are_distinct(devices_on(seen))
          prove devices_on(seen).is_prefix_of(devices_on(radiators_of(@apartments)))
          return :repeated_device(radiator.device)
        }
      }
    }
  }

  @reading_problem()
    else move_problem(self)
    else @overflowing_total().map(total => Problem.too_large(total))
}

// `from_json` refuses this first. But a building can also be written in code, or read inside a
// caller's own JSON, and then there's no place in a file to give, so this names the device.
fn Building.reading_problem(self) -> Problem? {
  claim (result is none) == every apartment in @apartments { has_needed_readings(apartment) }

  for apartment in @apartments {
    (r, i) = apartment.missing_reading() else continue
    return :no_reading(apartment.rooms[r].radiators[i].device)
  }

  none
}

// Returns a total that wouldn't fit in an Int. If they all fit, so does every step of a settlement.
fn Building.overflowing_total(self) -> Total? {
  claim (result is none) == totals_fit(@apartments)

  var area: i128 = 0, water: i128 = 0, advances: i128 = 0, watts: i128 = 0, highest_count = 0
  for a, apartment in @apartments {
    invariant are_totals_of(watts, highest_count, radiators_of(@apartments[..a]))

    spec earlier = radiators_of(@apartments[..a])
    area += apartment.floor_area.units
    advances += apartment.paid()
    for entry in apartment.hot_water_meters { water += entry.liters() }
    for r, room in apartment.rooms {
      invariant are_totals_of(watts, highest_count, earlier + radiators_in(apartment.rooms[..r]))

      spec before_room = earlier + radiators_in(apartment.rooms[..r])
      for i, radiator in room.radiators {
        invariant are_totals_of(watts, highest_count, before_room + room.radiators[..i])

        watts += radiator.watts
        if radiator.count() is some(count) { highest_count = max(highest_count, count) }
      }
    }
  }

  // Readings that are too large by themselves are too large with estimates.
  prove water == @apartments.sum(apartment => spec_measured_liters(apartment))
  proof sum_le(
    @apartments,
    apartment => spec_measured_liters(apartment),
    apartment => liters_billed(apartment, @apartments),
  )

  most = Int.max_value()
  if area > most { return :floor_area }
  if water > most { return :hot_water }

  // Estimates are made from those two totals, so they can only be worked out now.
  if building_liters(@apartments) > most { return :hot_water }
  if advances > most { return :advance_payments }

  // Any device without a count may be estimated at the highest count.
  if watts > most or watts * highest_count > most { return :radiators }
  none
}

// Returns the discount for a room's outside walls, or none if that would make its heat free.
internal fn Rules.discount_for(self, room: Room) -> Percent? {
  hundredths = @discount_percent_per_wall.units * room.outside_walls
  if hundredths < 100_00 { Percent.units(hundredths) } else { none }
}

// Returns the size of all the building's radiators.
internal fn Building.watts(self) -> Int { @sum_radiators(radiator => radiator.watts) }

// Returns the size of the radiators whose devices failed or weren't read.
internal fn Building.uncounted_watts(self) -> Int {
  @sum_radiators(radiator => if radiator.count() is none { radiator.watts } else { 0 })
}

fn Building.sum_radiators(self, amount: pure fn(Radiator) -> Int) -> Int {
  @apartments.sum(apartment => apartment.rooms.sum(room => room.radiators.sum(amount)))
}

// The terms of `Building.problem`'s claim.

spec fn names_of(apartments: [Apartment]) -> [Name] { apartments.map(apartment => apartment.name) }

spec fn radiators_of(apartments: [Apartment]) -> [Radiator] {
  apartments.flat_map(apartment => radiators_in(apartment.rooms))
}

spec fn radiators_in(rooms: [Room]) -> [Radiator] { rooms.flat_map(room => room.radiators) }

spec fn devices_on(radiators: [Radiator]) -> [Name] { radiators.map(radiator => radiator.device) }

spec fn highest_count_on(radiators: [Radiator]) -> Int {
  last = radiators.last() else return 0
  earlier = highest_count_on(radiators[..radiators.size - 1])
  if last.reading is some(:count(count)) { max(earlier, count) } else { earlier }
}

pub spec fn are_distinct(names: [Name]) -> Bool {
  every j in 0..names.size {
    every i in 0..j { unicode.name_key(names[i]) != unicode.name_key(names[j]) }
  }
}

pub spec fn are_keys_of(keys: Set<Text>, names: [Name]) -> Bool {
  are_distinct(names)
    and (every name in names { keys.has(unicode.name_key(name)) })
    and every key in keys {
      any name in names { unicode.name_key(name) == key }
    }
}

spec fn are_paid_for(rooms: [Room], rules: Rules) -> Bool {
  every room in rooms {
    rules.discount_percent_per_wall.units * room.outside_walls < 100_00
  }
}

spec fn has_needed_readings(apartment: Apartment) -> Bool {
  apartment.no_access or every room in apartment.rooms {
    every radiator in room.radiators { radiator.reading is not none }
  }
}

pub spec fn paid_for(apartment: Apartment) -> Int {
  households = apartment.households else []
  (apartment.advance_payments?.units else 0)
    + households.sum(household => household.advance_payments.units)
}

spec fn totals_fit(apartments: [Apartment]) -> Bool {
  opaque
  most = Int.max_value()
  watts = radiators_of(apartments).sum(radiator => radiator.watts)
  apartments.sum(apartment => apartment.floor_area.units) <= most
    and apartments.sum(apartment => paid_for(apartment)) <= most
    and apartments.sum(apartment => liters_billed(apartment, apartments)) <= most
    and watts <= most
    and watts * highest_count_on(radiators_of(apartments)) <= most
}

spec fn are_totals_of(watts: Int, highest_count: Int, radiators: [Radiator]) -> Bool {
  watts == radiators.sum(radiator => radiator.watts)
    and highest_count == highest_count_on(radiators)
}

// The radiators up to a given one are the start of the building's.
proof fn is_start_of_radiators(apartments: [Apartment], a: Int, r: Int, i: Int) {
  require 0 <= a < apartments.size, 0 <= r < apartments[a].rooms.size
  require 0 <= i < apartments[a].rooms[r].radiators.size

  spec rooms = apartments[a].rooms
  claim (
    radiators_of(apartments[..a]) + radiators_in(rooms[..r]) + rooms[r].radiators[..i + 1]
  ).is_prefix_of(radiators_of(apartments))

  flat_map_join(
    apartments[..a + 1],
    apartments[a + 1..],
    apartment => radiators_in(apartment.rooms),
  )
  flat_map_join(rooms[..r + 1], rooms[r + 1..], room => room.radiators)
  prove radiators_of(apartments)
    == radiators_of(apartments[..a]) + radiators_in(rooms) + radiators_of(apartments[a + 1..])
  prove radiators_in(rooms)
    == radiators_in(rooms[..r]) + rooms[r].radiators + radiators_in(rooms[r + 1..])
}
