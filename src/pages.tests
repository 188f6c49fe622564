// Reads the printed pages of drawn buildings as a household would, and checks them against what
// the association supplied. The proofs end before a page is laid out. It works out for itself what
// a page should say, so its helpers mustn't be merged with the library's or the model's.

import json
import ./building { Amount, Apartment, AtMove, Building, Radiator, Room }
import ./report { household_text, statement_text }
import ./settle { settle }
import ./settlement { Settlement }
import ./summary { summary_text }
import ./helpers/drawn { Drawn }
import ./helpers/drawn_moves { Moves }
import ./helpers/outcomes { household_page }
import ./helpers/samples { listed_as_failed }

// Returns the words after `start`, in each line that begins with it.
fn rows(text: Str, start: Str) -> List<List<Str>> {
  text.lines().filter_map(line => line.strip_prefix(start)).map(rest => rest.words().list())
}

fn row(text: Str, start: Str) -> List<Str> {
  found = rows(text, start)
  if found.size != 1 { panic("{found.size} lines begin with {start}") }
  found[0]
}

// Reads a figure as a number of its last places, so 1,234.50 is 123450.
fn figure(word: Str) -> Int {
  word.replace(",", "").replace(".", "").to_int() else panic("{word} isn't a figure")
}

// Reads a percentage such as 12.5% as hundredths.
fn hundredths(word: Str) -> Int {
  (whole, places) = word.trim_suffix("%").cut('.')
  figure(whole + (places else "").pad_end(2, '0'))
}

fn radiators_in(apartment: Apartment) -> List<Radiator> {
  apartment.rooms.flat_map(room => room.radiators)
}

fn is_uncounted(radiator: Radiator) -> Bool { radiator.reading is some(:failed) | none }

fn has_working_device(building: Building) -> Bool {
  building.apartments.flat_map(radiators_in).any(radiator => radiator.reading is some(:count(_)))
}

fn has_failed_meter(apartment: Apartment) -> Bool { apartment.hot_water_meters.has(:failed) }

fn liters_in(apartment: Apartment) -> Int {
  apartment.hot_water_meters.sum(entry => if entry is :working(meter) {
    meter.end.units - meter.start.units
  } else {
    0
  })
}

fn water_sources(building: Building) -> List<Apartment> {
  building.apartments.filter(
    other => other.hot_water_meters.size > 0 and not has_failed_meter(other)
  )
}

fn area_of(apartments: [Apartment]) -> Int {
  apartments.sum(apartment => apartment.floor_area.units)
}

fn pages_of(settlement: Settlement) -> List<Text> {
  settlement.statements.map(statement => statement_text(settlement, statement))
}

test "a page shows each count, and marks and explains each estimate" (drawn: Drawn) {
  building = drawn.building()
  can_estimate = has_working_device(building)
  for i, page in pages_of(settle(building)) {
    // That keeps the Count column to one word.
    joined = page.replace(" no access  ", " no-access  ")
    no_count = if building.apartments[i].no_access { "no-access" } else { "failed" }
    for room in building.apartments[i].rooms {
      lines = rows(joined, "{room.name} ")
      expect lines.map(words => words[0]) == room.radiators.map(radiator => radiator.device[..])

      for at, radiator in room.radiators {
        words = lines[at]
        notes = rows(page, "Device {radiator.device} ")
        expect figure(words[2]) == radiator.watts and figure(words[3]) == room.outside_walls

        if radiator.reading is some(:count(count)) {
          discount = building.rules.discount_percent_per_wall.units * room.outside_walls
          expect words.size == 6 and notes.is_empty()
          expect figure(words[1]) == count and hundredths(words[4]) == discount
          expect figure(words[5]) == (count * radiator.watts * (100_00 - discount) + 50_00) / 100_00
        } else if can_estimate {
          expect words[1] == no_count and words[5..] == ["ESTIMATED"] and notes.size == 1
          expect notes[0].join(" ") == "is estimated from {source_for(room, building)}:"
          expect figure(words[4]) == estimate_explained(page, radiator)
        } else {
          expect words[1] == no_count and words[4..] == ["unknown"]
          expect notes.map(note => note.join(" "))
            == ["failed, and there is no working device to estimate it from."]
        }
      }
    }
  }
}

// Says which devices a failed one in this room should be estimated from.
fn source_for(room: Room, building: Building) -> Text {
  kinds = if room.kind is :other { "other rooms" } else { room.kind.name.replace("_", " ") + "s" }
  walls = if room.outside_walls == 1 {
    "1 outside wall"
  } else {
    "{room.outside_walls} outside walls"
  }

  all = building.apartments.flat_map(apartment => apartment.rooms)
  same_kind = all.filter(other => other.kind == room.kind)
  same_walls = same_kind.filter(other => other.outside_walls == room.outside_walls)

  // Each group says how many of its devices must have counted something.
  groups: List<(List<Room>, Int, Text)> = [
    (same_walls, 2, "{kinds} with {walls}"),
    (same_kind, 2, "{kinds} with any number of outside walls"),
    (all, 0, "rooms of any kind, since too few counted heat in {kinds}"),
  ]

  for (rooms, needed, description) in groups {
    radiators = rooms.flat_map(other => other.radiators)
    working = radiators.count(radiator => radiator.reading is some(:count(_)))
    if radiators.count(radiator => radiator.reading is some(:count(count)) and count > 0)
        >= needed {
      return "{working.with_noun("working device", "working devices")} in {description}"
    }
  }

  panic("all rooms is the last resort")
}

// Works out the sum in a device's note, in thousandths of a unit.
fn estimate_explained(page: Str, radiator: Radiator) -> Int {
  note = page.cut_text("\nDevice {radiator.device} is estimated from ").1 else panic("no note")
  sum = note.split('\n').get(1) else panic("no sum")
  [units, "units", "after", "discounts", "×", own, "W", "/", all, "W."] =
    sum.words().list() else panic("can't read {sum}")
  Int((2 * i128(figure(units)) * figure(own) + figure(all)) / (2 * figure(all)))
}

test "a page ends with its hot water estimate, exactly when its own meter failed" (drawn: Drawn) {
  building = drawn.building()
  sources = water_sources(building)
  for i, page in pages_of(settle(building)) {
    apartment = building.apartments[i]
    note = page.cut_text("\n\nA hot water meter failed. Your hot water is ").1
    expect (note is not none) == has_failed_meter(apartment)
    lines = (note else continue).lines().map(line => line.words().list())
    measured = figure(lines[0][0])
    expect measured == liters_in(apartment)
    if sources.is_empty() {
      expect lines.size == 2 and lines[1].join(" ").starts_with("There is no apartment")
      continue
    }

    [_, "m³", "measured", "and", estimated, "m³", "ESTIMATED."] = lines[0] else panic("no estimate")
    [liters, "m³", "×", own, "m²", "/", all, "m²,", ..] = lines[2] else panic("no sum")
    expect lines.size == 3 and figure(lines[1][4]) == sources.size
    expect [liters, own, all].map(figure)
      == [sources.sum(liters_in), apartment.floor_area.units, area_of(sources)]
    by_area = (2 * figure(liters) * figure(own) + figure(all)) / (2 * figure(all))
    expect figure(estimated) == max(by_area - measured, 0)

    hot_water = row(page, "Hot water  ")
    if hot_water[4] == "m³" { expect figure(hot_water[1]) == measured + figure(estimated) }
  }
}

test "a share is marked exactly when the apartment's own estimate is in it" (drawn: Drawn) {
  building = drawn.building()
  settlement = settle(building)
  summary = summary_text(settlement)
  for i, page in pages_of(settlement) {
    apartment = building.apartments[i]
    heating = row(page, "Heating  ")
    has_failure = radiators_in(apartment).any(is_uncounted)
    mark = if has_failure and heating[4] == "units" { "includes an estimate" } else { "" }
    expect heating[6..].join(" ") == mark

    hot_water = row(page, "Hot water  ")
    water_mark = if has_failed_meter(apartment) and hot_water[4] == "m³" {
      "includes an estimate"
    } else {
      ""
    }

    expect hot_water[6..].join(" ") == water_mark
    expect row(summary, "{apartment.name} ")[6..].join(" ")
      == if mark == "" { water_mark } else { mark }
  }
}

test "an apartment's amounts can be checked from its page, and the pages add up" (drawn: Drawn) {
  expect_amounts_to_add_up(drawn.building())
}

test "the largest amounts are printed in full" (drawn: Drawn, watts_bits: u8) {
  expect_amounts_to_add_up(drawn.huge_building(watts_bits))
}

fn expect_amounts_to_add_up(building: Building) {
  settlement = settle(building)
  summary = summary_text(settlement)
  var columns = [0; 6]
  for i, page in pages_of(settlement) {
    apartment = building.apartments[i]
    parts = [row(page, "Fixed  "), row(page, "Hot water  "), row(page, "Heating  ")]
    for words in parts {
      (cost, own, all, share) =
        (figure(words[0]), figure(words[1]), figure(words[3]), figure(words[5]))
      expect (i128(share) * all - i128(cost) * own).abs() < all
    }

    shares = parts.map(words => figure(words[5]))
    total = shares.sum()
    advance = apartment.advance_payments?.units else panic("nobody moved")
    expect parts.sum(words => figure(words[0])) == building.bill.units
    expect row(page, "Total  ").map(figure) == [building.bill.units, total]
    expect row(page, "Paid in advance  ").map(figure) == [advance]
    expect row(page, if total < advance { "To be refunded  " } else { "Left to pay  " }).map(figure)
      == [(total - advance).abs()]

    amounts = [shares[0], shares[1], shares[2], total, advance, total - advance]
    expect row(summary, "{apartment.name} ")[..6].map(figure) == amounts[..]
    for column, amount in amounts { columns[column] += amount }
  }

  expect columns[3] == building.bill.units
  expect row(summary, "Building ").map(figure) == columns[..]
}

test "every page says how much failed, and why any part goes by floor area" (drawn: Drawn) {
  building = drawn.building()
  settlement = settle(building)
  radiators = building.apartments.flat_map(radiators_in)
  watts = radiators.sum(radiator => radiator.watts)
  failed = radiators.filter(is_uncounted).sum(radiator => radiator.watts)
  limit = building.rules.max_estimated_percent.units
  is_too_much = failed * 100_00 > limit * watts
  has_units = settlement.totals.units > 0
  area = area_of(building.apartments)
  failed_area = area_of(building.apartments.filter(has_failed_meter))
  are_too_many = failed_area * 100_00 > limit * area
  has_no_source = not are_too_many and failed_area > 0 and water_sources(building).is_empty()
  has_no_water = not are_too_many and not has_no_source and building.apartments.sum(liters_in) == 0
  is_by_water = not (are_too_many or has_no_source or has_no_water)

  pages = pages_of(settlement)
  for page in pages {
    expect row(page, "Hot water  ")[4] == if is_by_water { "m³" } else { "m²" }
    expect row(page, "Heating  ")[4] == if has_units and not is_too_much { "units" } else { "m²" }
  }

  for page in pages + [summary_text(settlement)] {
    split = row(page, "The bill is ")
    expect hundredths(split[0]) == building.rules.fixed_percent.units
    expect hundredths(split[3]) == building.rules.hot_water_percent.units
    expect rows(page, "Devices failed on ")
        .map(words => (hundredths(words[0]), hundredths(words[9])))
      == if failed > 0 { [((failed * 100_00).ceil_div(watts), limit)] } else { [] }
    expect page.contains("That is too much, so heating") == is_too_much
    expect page.contains("No heat was measured") == (not has_units and not is_too_much)
    expect page.contains("include those estimates")
      == (failed > 0 and has_units and not is_too_much)

    expect rows(page, "Hot water meters failed in ")
        .map(words => (hundredths(words[0]), hundredths(words[9])))
      == if failed_area > 0 { [((failed_area * 100_00).ceil_div(area), limit)] } else { [] }
    expect page.contains("That is too much, so hot water") == are_too_many
    expect page.contains("no apartment to estimate from, so hot water") == has_no_source
    expect page.contains("No hot water was measured") == has_no_water
    expect page.contains("hot water includes those estimates") == (failed_area > 0 and is_by_water)

    // The library only knows what was measured, so no page may say what was used.
    expect not page.contains(" was used")
  }
}

test "a page names no other apartment, and none of its rooms or devices" (drawn: Drawn) {
  building = drawn.building()
  for i, page in pages_of(settle(building)) {
    for word in page.words() {
      if word.starts_with("Flat") { expect word.cut('/').0 == building.apartments[i].name }
    }
  }
}

test "JSON holds the whole settlement, and says where each device's units are from" (drawn: Drawn) {
  building = drawn.building()
  settlement = settle(building)
  output = json.encode(settlement)
  expect json.decode_strict<Settlement>(output) == settlement

  failure = if has_working_device(building) { "estimated" } else { "unknown" }
  sources = output.split_text(`"source":"`).list()[1..].map(rest => rest.cut('"').0)
  expect sources
    == building.apartments.flat_map(radiators_in)
      .map(radiator => if is_uncounted(radiator) { failure } else { "measured" })
}

test "JSON gives no_access only where it's true" (drawn: Drawn) {
  building = drawn.building()
  written = json.parse(json.encode(settle(building)))
  for a, apartment in building.apartments {
    expect written.at("statements").item(a).at("no_access").opt_bool()
      == if apartment.no_access { some(true) } else { none }
  }
}

test "JSON gives failed_meters_percent only where a meter failed" (drawn: Drawn) {
  building = drawn.building()
  expect json.encode(settle(building)).contains("failed_meters_percent")
    == building.apartments.any(has_failed_meter)
}

// Returns a household's page up to where it turns to the whole apartment.
fn own_part(page: Str) -> Str { page.cut_text("The rest of this page").0 }

// Returns what was read as a household came and as it left, if both were.
fn read_for<Figure: Plain>(
  household: Int,
  start: Figure,
  at_moves: List<AtMove<Figure>>?,
  moves: Size,
  end: Figure,
) -> (Figure, Figure)? {
  all = [AtMove<Figure>.read(start)]
    + (at_moves else List.filled(moves, AtMove<Figure>.unread))
    + [AtMove<Figure>.read(end)]
  if all[household] is :read(from) and all[household + 1] is :read(to) { (from, to) } else { none }
}

test "a household's page shows what was read for it, and marks all else" (
  drawn: Drawn,
  moves: Moves,
) {
  building = moves.added_to(drawn.building())
  settlement = settle(building)
  summary = summary_text(settlement)
  for apartment in building.apartments {
    households = apartment.households else continue
    for i, household in households {
      page = household_page(settlement, apartment.name, household.name)
      own = own_part(page)
      hot_water = expect_meter_rows(own, building, apartment, i, households.size - 1)
      heating = expect_device_rows(own, building, apartment, i, households.size - 1)
      expect row(own, "Hot water  ").has("estimate") == hot_water
      expect row(own, "Heating  ").has("estimate") == heating
      expect row(summary, "{apartment.name} ({household.name}) ").has("estimate")
        == (hot_water or heating)
    }
  }
}

// Returns whether the hot water share should be marked.
fn expect_meter_rows(
  page: Str,
  building: Building,
  apartment: Apartment,
  household: Int,
  moves: Size,
) -> Bool {
  var liters = 0, is_estimated = false
  for m, entry in apartment.hot_water_meters {
    :working(meter) = entry else continue
    words = row(page, "Meter {m + 1} ")
    liters += figure(words[6])
    if read_for(household, meter.start, meter.at_moves, moves, meter.end) is some((from, to)) {
      expect words.size == 8 and words[2] == "from"
      expect [words[0], words[3], words[5], words[6]].map(figure)
        == [meter.end.units - meter.start.units, from.units, to.units, to.units - from.units]
    } else {
      expect words[5] == "days" and words[8..] == ["ESTIMATED"]
      is_estimated = true
    }
  }

  failed = rows(page, "Failed meter ")
  expect failed.size
    == if has_failed_meter(apartment) and not water_sources(building).is_empty() { 1 } else { 0 }
  for words in failed {
    expect words[5] == "days" and words[8..] == ["ESTIMATED"]
    liters += figure(words[6])
    is_estimated = true
  }

  share = row(page, "Hot water  ")
  if share[4] == "m³" { expect figure(share[1]) == liters }
  share[4] == "m³" and is_estimated
}

// Returns whether the heating share should be marked.
fn expect_device_rows(
  page: Str,
  building: Building,
  apartment: Apartment,
  household: Int,
  moves: Size,
) -> Bool {
  if not has_working_device(building) {
    expect rows(page, "Device ").is_empty()
    return false
  }

  var units = 0, is_estimated = false
  for radiator in radiators_in(apartment) {
    words = row(page, "Device {radiator.device} ")
    if radiator.reading is some(:count(count))
        and read_for(household, 0, radiator.at_moves, moves, count) is some((from, to)) {
      [all, "units", counted, "of", total, "counted", own, "units"] =
        words else panic("not a reading")
      expect figure(counted) == to - from and figure(total) == count
      expect (figure(own) * count - figure(all) * (to - from)).abs() < max(count, 1)
      units += figure(own)
    } else {
      [.., "days", own, "units", "ESTIMATED"] = words else panic("not an estimate")
      units += figure(own)
      is_estimated = true
    }
  }

  share = row(page, "Heating  ")
  if share[4] == "units" { expect figure(share[1]) == units }
  share[4] == "units" and is_estimated
}

test "the households' pages and lines add up to their apartment's" (
  drawn: Drawn,
  watts_bits: u8,
  moves: Moves,
) {
  unmoved = if each(true, false) { drawn.building() } else { drawn.huge_building(watts_bits) }
  building = moves.added_to(unmoved)
  settlement = settle(building)
  (summary, summary_before) = (summary_text(settlement), summary_text(settle(unmoved)))
  for apartment in building.apartments {
    households = apartment.households else continue
    before = row(summary_before, "{apartment.name} ")[..6].map(figure)
    var columns = [0; 6]
    for household in households {
      page = household_page(settlement, apartment.name, household.name)
      own = own_part(page)
      parts =
        ["Fixed  ", "Hot water  ", "Heating  ", "Total  "].map(start => amounts_in(row(own, start)))
      expect parts.map(amounts => amounts.0) == before[..4]

      (total, advance) = (parts[3].1, household.advance_payments.units)
      expect row(own, "Paid in advance  ").map(figure) == [advance]
      expect row(own, if total < advance { "To be refunded  " } else { "Left to pay  " })
          .map(figure)
        == [(total - advance).abs()]

      amounts = parts.map(pair => pair.1) + [advance, total - advance]
      expect row(summary, "{apartment.name} ({household.name}) ")[..6].map(figure) == amounts
      for column, amount in amounts { columns[column] += amount }
    }

    expect columns[..] == before and rows(summary, "{apartment.name} ").size == households.size
  }

  expect row(summary, "Building ") == row(summary_before, "Building ")
  expect notes_on_apartments(summary) == notes_on_apartments(summary_before)
}

// Returns the lines below the summary's table, less any checks of one household's hot water.
fn notes_on_apartments(summary: Str) -> List<Str> {
  notes = summary.cut_text("A negative").1 else panic("no notes")
  notes.lines().filter(line => not line.ends_with("): no hot water was measured."))
}

// Returns the apartment's amount and the household's, from a row of shares.
fn amounts_in(words: [Str]) -> (Int, Int) {
  end = words.find("includes") else words.size
  (figure(words[0]), figure(words[end - 1]))
}

test "my page is the same whatever the other households are called, and whatever they paid" (
  drawn: Drawn,
  moves: Moves,
) {
  building = moves.added_to(drawn.building())
  settlement = settle(building)
  for a, apartment in building.apartments {
    for household in apartment.households else [] {
      changed = settle(with_strangers(building, household.name))
      expect household_page(changed, apartment.name, household.name)
        == household_page(settlement, apartment.name, household.name)
      expect statement_text(changed, changed.statements[a])
        == statement_text(settlement, settlement.statements[a])
      for word in household_page(settlement, apartment.name, household.name).words() {
        if word.starts_with("Flat") { expect word.cut('/').0 == apartment.name }
      }
    }
  }
}

// Changes the name and the payments of every household but one.
fn with_strangers(take building: Building, kept: Str) -> Building {
  var changed = building
  for edit apartment in changed.apartments {
    apartment.advance_payments = apartment.advance_payments.map(paid => Amount(paid + 1000))
    if edit apartment.households is some(households) {
      for edit household in households {
        if household.name == kept { continue }
        household.name = "Not{household.name}"
        household.advance_payments += 1000
      }
    }
  }

  changed
}

test "JSON holds every household's statement" (drawn: Drawn, moves: Moves) {
  settlement = settle(moves.added_to(drawn.building()))
  expect json.decode_strict<Settlement>(json.encode(settlement)) == settlement
}

// Returns the page about a whole apartment, and then each of its households'.
fn all_pages(settlement: Settlement, apartment: Int) -> List<Text> {
  statement = settlement.statements[apartment]
  [statement_text(settlement, statement)]
    + statement.households.map(household => household_text(settlement, statement, household))
}

// Few drawn apartments have both `no_access` and counts, so this also tries it on all of them.
fn with_more_shut(take building: Building) -> Building {
  var shut = building
  if each(false, true) {
    for edit apartment in shut.apartments { apartment.no_access = true }
  }

  shut
}

test "a page says which of its own devices had no access, and never one that has a count" (
  drawn: Drawn,
  moves: Moves,
) {
  building = with_more_shut(moves.added_to(drawn.building()))
  settlement = settle(building)
  for a, apartment in building.apartments {
    uncounted = radiators_in(apartment).count(is_uncounted)
    is_all = uncounted == radiators_in(apartment).size
    for page in all_pages(settlement, a) {
      if not apartment.no_access or (uncounted == 0 and not is_all) {
        expect not page.contains("access") and not page.contains("as failed")
        continue
      }

      note = if is_all {
        "There was no access to read the apartment's devices, so they count as failed."
      } else {
        "There was no access to read some of the apartment's devices, so those count as failed."
      }

      expect page.count("access") == uncounted + 1 and not page.contains(" failed  ")
      expect page.count("as failed") == 1
      device_notes = page.cut_text("\n\n{note}\n").1 else panic("no note")
      expect rows(device_notes, "Device ").size == uncounted
    }
  }
}

test "my pages are the same whether my neighbors were out or their devices failed" (
  drawn: Drawn,
  moves: Moves,
) {
  building = moves.added_to(drawn.building())
  (settlement, failed) = (settle(building), settle(listed_as_failed(building)))
  for a, apartment in building.apartments {
    if not apartment.no_access { expect all_pages(settlement, a) == all_pages(failed, a) }
  }
}

test "the summary ends with its checks, in order, and no page has one" (
  drawn: Drawn,
  moves: Moves,
) {
  unmoved = with_more_shut(drawn.building())
  building = if each(true, false) { unmoved } else { moves.added_to(unmoved) }
  settlement = settle(building)
  var water = List<Text>(), heat = List<Text>(), access = List<Text>()
  for a, apartment in building.apartments {
    pages = all_pages(settlement, a)
    expect not pages.any(page => page.contains("Check"))

    name = apartment.name
    is_by_meters = row(pages[0], "Hot water  ")[4] == "m³" and not has_failed_meter(apartment)
    if is_by_meters and liters_in(apartment) == 0 {
      water.push("Check {name}: no hot water was measured.\n")
    } else if is_by_meters {
      for i, household in apartment.households else [] {
        if is_billed_on_none(pages[i + 1], "Hot water  ", "m³") {
          water.push("Check {name} ({household.name}): no hot water was measured.\n")
        }
      }
    }

    if is_billed_on_none(pages[0], "Heating  ", "units") {
      heat.push("Check {name}: no heat was measured.\n")
    }

    if not apartment.no_access { continue }
    access.push(
      if radiators_in(apartment).all(is_uncounted) {
        "Check {name}: there was no access to read its devices.\n"
      } else {
        "Check {name}: it's listed as no access, but has counts.\n"
      }
    )
  }

  checks = water + heat + access
  summary = summary_text(settlement)
  expect summary.ends_with(checks.join("")) and summary.count("Check") == checks.size
}

// Returns whether a page's share is divided in that unit, and its own part is 0.
fn is_billed_on_none(page: Str, share: Str, unit: Str) -> Bool {
  words = row(own_part(page), share)
  words[4] == unit and figure(words[1]) == 0
}
