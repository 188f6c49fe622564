// Divides one meter's m³ or one radiator's units among an apartment's households. Its readings cut
// the period into stretches, and households that share a stretch divide it by time.

import json { Json }
import ./building { Count, CubicMeters, Meter, Name, Radiator }
import ./moves { device_readings, meter_readings }
import ./radiators { Units }
import ./shares { divide_units }
import ./stays { Measure, Portion, Stay, weigh }

// A household's part of a meter's m³, or of the apartment's estimate for failed meters.
pub data MeterPart {
  meter: Int?,             // its place in the apartment's list, from 1, or none for the estimate
  to_divide: CubicMeters,  // all that the meter measured, or the stretch's m³ if that's shared
  hot_water: CubicMeters,
  basis: MeterBasis,
}

pub type MeterBasis = measured(MeterReadings) | estimated(Portion)
pub data MeterReadings { from: CubicMeters, to: CubicMeters }

// A household's part of a radiator's units.
pub data RadiatorPart {
  device: Name,
  to_divide: Units,  // all the radiator's units, or the stretch's if that's shared
  units: Units,
  basis: RadiatorBasis,
}

pub type RadiatorBasis = measured(Counted) | estimated(Portion)
pub data Counted { own: Count, all: Count }

pub MeterBasis is Json { tag = :member("source") }
pub RadiatorBasis is Json { tag = :member("source") }

// Returns each household's part of a working meter.
pub fn meter_parts(number: Int, meter: Meter, stays: [Stay]) -> List<MeterPart> {
  liters = meter.end.units - meter.start.units
  pieces = pieces_of(liters, meter_readings(meter, stays.size - 1), stays, :days)
  pieces.map(piece => piece.of_meter(number))
}

// Returns each household's part of the estimate for the apartment's failed meters.
pub fn estimate_parts(estimate: CubicMeters, stays: [Stay]) -> List<MeterPart> {
  shared_pieces(estimate.units, stays, :days).map(piece => piece.of_meter(none))
}

// Returns each household's part of a radiator's units, which are an estimate if its device failed.
pub fn radiator_parts(radiator: Radiator, units: Units, stays: [Stay]) -> List<RadiatorPart> {
  match radiator.reading {
    :count(count) => {
      readings = device_readings(radiator, count, stays.size - 1)
      pieces_of(units.units, readings, stays, :degree_days)
        .map(piece => piece.of_radiator(radiator.device))
    }
    :failed => shared_pieces(units.units, stays, :degree_days)
      .map(piece => piece.of_radiator(radiator.device))
  }
}

// A household's part of either, in thousandths.
type Piece { to_divide: Int, own: Int, source: Source }

// `span` is how far the readings rose in the whole period.
type Source = read(from: Int, to: Int, span: Int) | by_time(Portion)

fn Piece.of_meter(self, meter: Int?) -> MeterPart {
  basis: MeterBasis = match @source {
    :read(from, to, _) =>
      :measured(MeterReadings { from: CubicMeters.units(from), to: CubicMeters.units(to) })
    :by_time(portion) => :estimated(portion)
  }

  MeterPart {
    meter,
    to_divide: CubicMeters.units(@to_divide),
    hot_water: CubicMeters.units(@own),
    basis,
  }
}

fn Piece.of_radiator(self, device: Name) -> RadiatorPart {
  basis: RadiatorBasis = match @source {
    :read(from, to, span) => :measured(Counted { own: to - from, all: span })
    :by_time(portion) => :estimated(portion)
  }

  RadiatorPart { device, to_divide: Units.units(@to_divide), units: Units.units(@own), basis }
}

// Divides an amount among the stretches by how far the readings rose in each, which gives a meter's
// stretch just the liters between its readings. Then divides each stretch among its households.
fn pieces_of(amount: Int, readings: [Int?], stays: [Stay], measure: Measure) -> List<Piece> {
  stretches = stretches_of(readings)
  rises = stretches.map(stretch => stretch.to - stretch.from)
  span = rises.sum()
  amounts = divide_units(amount, rises)

  var pieces = List<Piece>()
  for s, stretch in stretches {
    if stretch.end == stretch.first + 1 {
      pieces.push(Piece {
        to_divide: amount,
        own: amounts[s],
        source: :read(stretch.from, stretch.to, span),
      })
    } else {
      pieces.append(shared_pieces(amounts[s], stays[stretch.first..stretch.end], measure))
    }
  }

  pieces
}

fn shared_pieces(amount: Int, stays: [Stay], measure: Measure) -> List<Piece> {
  weights = weigh(stays, measure)
  amounts = divide_units(amount, weights.each_stay)
  List.filled_by(stays.size, i => Piece {
    to_divide: amount,
    own: amounts[i],
    source: :by_time(weights.portion(i)),
  })
}

// The households `first..end`, and the readings as the first of them came and the last left.
type Stretch { first: Int, end: Int, from: Int, to: Int }

// Household i is between readings i and i + 1.
fn stretches_of(readings: [Int?]) -> List<Stretch> {
  var stretches = List<Stretch>()
  var first = 0, from = readings[0] else panic("the period begins with a reading")
  for end in 1..readings.size {
    to = readings[end] else continue
    stretches.push(Stretch { first, end, from, to })
    first = end
    from = to
  }

  stretches
}
