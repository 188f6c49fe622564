// Writes what a page says below its shares: how the bill was divided, what each radiator counted,
// and where each estimate came from.

import unicode
import ./building { SquareMeters }
import ./meters { MeterFailure }
import ./radiators { Estimate, RadiatorUsage, RoomUsage, has_any_count, has_every_count }
import ./settlement { Settlement, Statement }
import ./wording { line, percent }

// Returns a page's sections about the whole apartment. `whose` is "Your" or "The apartment's".
pub fn explanations(settlement: Settlement, statement: Statement, whose: Str) -> List<Text> {
  [
    basis_notes(settlement),
    radiators_table(statement.rooms, statement.no_access),
    access_note(statement) + failure_notes(statement.rooms),
    if statement.meter_failure is some(failure) {
      meter_note(failure, statement.quantities.floor_area, whose)
    } else {
      ""
    },
  ]
}

// Says how the bill was divided, and why any readings were set aside.
pub fn basis_notes(settlement: Settlement) -> Text {
  rules = settlement.rules
  var notes = line(
    "The bill is {percent(rules.fixed_percent)} fixed and {percent(rules.hot_water_percent)} hot water, and the rest is heating."
  )

  notes += hot_water_notes(settlement)
  if settlement.estimated_percent > 0 {
    notes += line(
      "Devices failed on {percent(settlement.estimated_percent)} of the building's radiators, by size. Up to {percent(rules.max_estimated_percent)} may be estimated."
    )
  }

  notes + match settlement.heating_basis {
    :readings => if settlement.estimated_percent > 0 {
      line("The building's units include those estimates.")
    } else {
      ""
    }
    :nothing_used => line("No heat was measured, so heating is divided by floor area.")
    :too_much_estimated =>
      line("That is too much, so heating is divided by floor area, and not by the units.")
  }
}

fn hot_water_notes(settlement: Settlement) -> Text {
  failed = settlement.failed_meters_percent
  var notes = ""
  if failed > 0 {
    notes += line(
      "Hot water meters failed in {percent(failed)} of the building, by floor area. Up to {percent(settlement.rules.max_estimated_percent)} may be estimated."
    )
  }

  notes + match settlement.hot_water_basis {
    :readings => if failed > 0 {
      line("The building's hot water includes those estimates.")
    } else {
      ""
    }
    :nothing_used => line("No hot water was measured, so its cost is divided by floor area.")
    :too_much_estimated => line("That is too much, so hot water is divided by floor area.")
    :nothing_to_estimate_from =>
      line("There is no apartment to estimate from, so hot water is divided by floor area.")
  }
}

fn radiators_table(rooms: [RoomUsage], no_access: Bool) -> Text {
  var rows: List<List<Text>> = [
    ["Room", "Device", "Count", "Watts", "Outside walls", "Discount", "Units"],
  ]
  for room in rooms {
    for radiator in room.radiators { rows.push(radiator_row(room, radiator, no_access)) }
  }

  if rows.size == 1 { return line("The apartment has no radiators.") }
  unicode.format_table(rows, [:left, :left, :right, :right, :right, :right, :right])
    + "\n"
    + line("Units are the count × watts / 1,000, less the discount for outside walls.")
}

fn radiator_row(room: RoomUsage, radiator: RadiatorUsage, no_access: Bool) -> List<Text> {
  // The cell after the units marks an estimate, and no other row has one.
  claim result[7..] == if radiator.usage is :estimated(_) { ["ESTIMATED"] } else { [] }

  // A device is never called failed where there was no access, or the other way around.
  claim if radiator.usage is not :measured(_) {
    result[2] == if no_access { "no access" } else { "failed" }
  }

  no_count = if no_access { "no access" } else { "failed" }
  watts = radiator.watts.with_commas()
  walls = "{room.outside_walls}"
  units = radiator.usage.units().text().with_commas()
  figures: List<Text> = match radiator.usage {
    :measured(measured) => [
      measured.count.with_commas(),
      watts,
      walls,
      percent(room.discount_percent),
      units,
    ]
    :estimated(_) => [no_count, watts, walls, "", units, "ESTIMATED"]
    :unknown => [no_count, watts, walls, "", "unknown"]
  }

  [room.name, radiator.device] + figures
}

// A device that has a count is billed on it, so the note is only about the others.
fn access_note(statement: Statement) -> Text {
  if not statement.no_access { return "" }
  if not has_any_count(statement.rooms) {
    return line("There was no access to read the apartment's devices, so they count as failed.")
  }

  if has_every_count(statement.rooms) { return "" }
  line("There was no access to read some of the apartment's devices, so those count as failed.")
}

// Explains what became of each of the apartment's devices that failed or wasn't read.
fn failure_notes(rooms: [RoomUsage]) -> Text {
  var notes = ""
  for room in rooms {
    for radiator in room.radiators {
      match radiator.usage {
        :measured(_) => {}
        :estimated(estimate) => notes += estimate_note(room, radiator, estimate)
        :unknown => notes += line(
          "Device {radiator.device} failed, and there is no working device to estimate it from."
        )
      }
    }
  }

  notes
}

fn estimate_note(room: RoomUsage, radiator: RadiatorUsage, estimate: Estimate) -> Text {
  walls = Int(room.outside_walls).with_noun("outside wall", "outside walls")
  rooms = match estimate.compared_with {
    :same_kind_and_walls => "{room.kind.plural} with {walls}"
    :same_kind => "{room.kind.plural} with any number of outside walls"
    :any_room => "rooms of any kind, since too few counted heat in {room.kind.plural}"
  }

  sample = estimate.sample
  devices = sample.devices.with_noun("working device", "working devices")
  line("Device {radiator.device} is estimated from {devices} in {rooms}:") + line(
    "  {sample.units.text().with_commas()} units after discounts × {radiator.watts.with_commas()} W / {sample.watts.with_commas()} W."
  )
}

// Explains what became of the apartment's failed hot water meters.
fn meter_note(failure: MeterFailure, floor_area: SquareMeters, whose: Str) -> Text {
  start = "A hot water meter failed. {whose} hot water is {failure.measured.text().with_commas()} m³ measured"
  estimate = failure.estimate else return line("{start}.")
    + line("There is no apartment whose meters all work to estimate the rest from.")

  sample = estimate.sample
  apartments = sample.apartments.with_noun("apartment", "apartments")
  line("{start} and {estimate.hot_water.text().with_commas()} m³ ESTIMATED.")
    + line("The estimate is from {apartments} whose meters all work:")
    + line(
      "  {sample.hot_water.text().with_commas()} m³ × {floor_area.text().with_commas()} m² / {sample.floor_area.text().with_commas()} m², less what was measured, and never below 0."
    )
}
