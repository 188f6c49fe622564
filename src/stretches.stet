// Divides one meter's m³ or one radiator's units among an apartment's households. Its readings cut
// the period into stretches, and households that share a stretch divide it by time.

import json { Json }
import ./building { Count, CubicMeters, Meter, Name, Radiator }
import ./moves { counted_by, device_readings, meter_readings, shown_by }
import ./radiators { Units }
import ./shares { divide_units, is_part }
import ./stays { Measure, Portion, Stay, weigh }

// A household's part of a meter's m³, or of the apartment's estimate for failed meters.
pub data MeterPart {
  meter: Int?,             // its place in the apartment's list, from 1, or none for the estimate
  to_divide: CubicMeters,  // all that the meter measured, or the stretch's m³ if that's shared
  hot_water: CubicMeters,
  basis: MeterBasis,
}

pub type MeterBasis = measured(MeterReadings) | estimated(Portion)
pub data MeterReadings { from: CubicMeters, to: CubicMeters }

// A household's part of a radiator's units.
pub data RadiatorPart {
  device: Name,
  to_divide: Units,  // all the radiator's units, or the stretch's if that's shared
  units: Units,
  basis: RadiatorBasis,
}

pub type RadiatorBasis = measured(Counted) | estimated(Portion)
pub data Counted { own: Count, all: Count }

pub MeterBasis is Json { tag = :member("source") }
pub RadiatorBasis is Json { tag = :member("source") }

// Returns each household's part of a working meter.
pub fn meter_parts(number: Int, meter: Meter, stays: [Stay]) -> List<MeterPart> {
  claim result.size == stays.size
  claim result.sum(part => part.hot_water.units) == meter.end.units - meter.start.units
  claim every h, part in result {
    part.meter == number and is_part_of_meter(part, meter, h, stays.size - 1)
  }

  liters = meter.end.units - meter.start.units
  pieces = pieces_of(liters, meter_readings(meter, stays.size - 1), stays, :days)
  pieces.map(piece => piece.of_meter(number))
}

// Returns each household's part of the estimate for the apartment's failed meters.
pub fn estimate_parts(estimate: CubicMeters, stays: [Stay]) -> List<MeterPart> {
  claim result.size == stays.size and result.sum(part => part.hot_water.units) == estimate.units
  claim every part in result { part.meter is none and part.basis is :estimated(_) }

  shared_pieces(estimate.units, stays, :days).map(piece => piece.of_meter(none))
}

// Returns each household's part of a radiator's units, which are an estimate if it has no count.
pub fn radiator_parts(radiator: Radiator, units: Units, stays: [Stay]) -> List<RadiatorPart> {
  claim result.size == stays.size and result.sum(part => part.units.units) == units.units
  claim every h, part in result {
    is_part_of_radiator(part, radiator, units.units, h, stays.size - 1)
  }

  match radiator.count() {
    some(count) => {
      readings = device_readings(radiator, count, stays.size - 1)
      pieces_of(units.units, readings, stays, :degree_days)
        .map(piece => piece.of_radiator(radiator.device))
    }
    none => shared_pieces(units.units, stays, :degree_days)
      .map(piece => piece.of_radiator(radiator.device))
  }
}

// A household's part of either, in thousandths.
type Piece { to_divide: Int, own: Int, source: Source }

// `span` is how far the readings rose in the whole period.
type Source = read(from: Int, to: Int, span: Int) | by_time(Portion)

fn Piece.of_meter(self, meter: Int?) -> MeterPart {
  basis: MeterBasis = match @source {
    :read(from, to, _) =>
      :measured(MeterReadings { from: CubicMeters.units(from), to: CubicMeters.units(to) })
    :by_time(portion) => :estimated(portion)
  }

  MeterPart {
    meter,
    to_divide: CubicMeters.units(@to_divide),
    hot_water: CubicMeters.units(@own),
    basis,
  }
}

fn Piece.of_radiator(self, device: Name) -> RadiatorPart {
  basis: RadiatorBasis = match @source {
    :read(from, to, span) => :measured(Counted { own: to - from, all: span })
    :by_time(portion) => :estimated(portion)
  }

  RadiatorPart { device, to_divide: Units.units(@to_divide), units: Units.units(@own), basis }
}

// Divides an amount among the stretches by how far the readings rose in each, which gives a meter's
// stretch just the liters between its readings. Then divides each stretch among its households.
fn pieces_of(amount: Int, readings: [Int?], stays: [Stay], measure: Measure) -> List<Piece> {
  require readings.size == stays.size + 1, readings[stays.size] is not none

  claim result.size == stays.size and result.sum(piece => piece.own) == amount
  claim every h, piece in result { is_piece_of(piece, amount, readings, h) }

  stretches = stretches_of(readings)
  rises = stretches.map(stretch => stretch.to - stretch.from)
  span = rises.sum()
  amounts = divide_units(amount, rises)

  var pieces = List<Piece>()
  for s, stretch in stretches {
    invariant pieces.size == if s == 0 { 0 } else { stretches[s - 1].end }
    invariant pieces.sum(piece => piece.own) == amounts[..s].sum()

    if stretch.end == stretch.first + 1 {
      pieces.push(Piece {
        to_divide: amount,
        own: amounts[s],
        source: :read(stretch.from, stretch.to, span),
      })
    } else {
      pieces.append(shared_pieces(amounts[s], stays[stretch.first..stretch.end], measure))
    }
  }

  pieces
}

fn shared_pieces(amount: Int, stays: [Stay], measure: Measure) -> List<Piece> {
  claim result.size == stays.size and result.sum(piece => piece.own) == amount
  claim every piece in result { piece.source is :by_time(_) }

  weights = weigh(stays, measure)
  amounts = divide_units(amount, weights.each_stay)
  List.filled_by(stays.size, i => Piece {
    to_divide: amount,
    own: amounts[i],
    source: :by_time(weights.portion(i)),
  })
}

// The households `first..end`, and the readings as the first of them came and the last left.
type Stretch { first: Int, end: Int, from: Int, to: Int }

// Household i is between readings i and i + 1.
fn stretches_of(readings: [Int?]) -> List<Stretch> {
  require readings.size > 0, readings[readings.size - 1] is not none

  claim are_stretches_up_to(result, readings, readings.size - 1)

  var stretches = List<Stretch>()
  var first = 0, from = readings[0] else panic("the period begins with a reading")
  for end in 1..readings.size {
    invariant 0 <= first < end and readings[first] == from
    invariant are_stretches_up_to(stretches, readings, first)
    invariant every between in first + 1..end { readings[between] is none }

    to = readings[end] else continue
    stretches.push(Stretch { first, end, from, to })
    first = end
    from = to
  }

  stretches
}

// The terms of this module's claims. A `household` is its place in the apartment's list.

// Says that a household whose meter was read as it came and as it left has just what's between, and
// that any other has an estimate.
pub spec fn is_part_of_meter(part: MeterPart, meter: Meter, household: Int, moves: Int) -> Bool {
  shown = shown_by(meter, moves)
  if shown.get(household) is some(some(from)) and shown.get(household + 1) is some(some(to)) {
    part.basis is :measured(read)
      and read.from.units == from
      and read.to.units == to
      and part.hot_water.units == to - from
  } else {
    part.basis is :estimated(_)
  }
}

// The same for a radiator, where the household has its count's proportion of the `thousandths`.
pub spec fn is_part_of_radiator(
  part: RadiatorPart,
  radiator: Radiator,
  thousandths: Int,
  household: Int,
  moves: Int,
) -> Bool {
  if part.device != radiator.device { return false }
  some(:count(count)) = radiator.reading else return part.basis is :estimated(_)
  counts = counted_by(radiator, count, moves)
  if counts.get(household) is some(some(from)) and counts.get(household + 1) is some(some(to)) {
    part.basis is :measured(counted)
      and counted.own == to - from
      and counted.all == count
      and is_part(part.units.units, thousandths, to - from, count)
  } else {
    part.basis is :estimated(_)
  }
}

spec fn span_of(readings: [Int?], last: Int) -> Int {
  if readings.get(0) is some(some(from)) and readings.get(last) is some(some(to)) {
    to - from
  } else {
    0
  }
}

spec fn is_piece_of(piece: Piece, amount: Int, readings: [Int?], household: Int) -> Bool {
  span = span_of(readings, readings.size - 1)
  if readings.get(household) is some(some(from)) and readings.get(household + 1) is some(some(to)) {
    piece.source is :read(read_from, read_to, read_span)
      and read_from == from
      and read_to == to
      and read_span == span
      and is_part(piece.own, amount, to - from, span)
      and if amount == span { piece.own == to - from }
  } else {
    piece.source is :by_time(_)
  }
}

// Says that the stretches follow one another from the first reading to reading `last`.
spec fn are_stretches_up_to(stretches: [Stretch], readings: [Int?], last: Int) -> Bool {
  (if stretches.size == 0 { 0 } else { stretches[stretches.size - 1].end }) == last
    and stretches.sum(stretch => stretch.to - stretch.from) == span_of(readings, last)
    and every s, stretch in stretches {
      stretch.first == (if s == 0 { 0 } else { stretches[s - 1].end })
        and is_stretch_of(stretch, readings)
    }
}

spec fn is_stretch_of(stretch: Stretch, readings: [Int?]) -> Bool {
  0 <= stretch.first < stretch.end < readings.size
    and readings[stretch.first] == stretch.from
    and readings[stretch.end] == stretch.to
    and every between in stretch.first + 1..stretch.end { readings[between] is none }
}
