// Adds up each apartment's hot water, and estimates it where a meter failed.

import ./building { Apartment, CubicMeters, SquareMeters }

// The hot water of an apartment where one or more meters failed.
pub data MeterFailure {
  measured: CubicMeters,     // by its working meters
  estimate: WaterEstimate?,  // none if the building has no apartment to estimate from
}

// `hot_water` is what's added to the measured hot water.
pub data WaterEstimate { hot_water: CubicMeters, sample: WaterSample }

// The totals of the apartments that list meters, none of them failed.
pub data WaterSample { apartments: Int, floor_area: SquareMeters, hot_water: CubicMeters }

// Returns none if there's no such apartment. The floor areas and the readings must fit in an Int.
pub fn water_sample_of(apartments: [Apartment]) -> WaterSample? {
  claim is_sample_of(result, apartments)

  var count = 0, area = 0, liters = 0
  for a, apartment in apartments {
    invariant count == sources_among(apartments[..a]).size
    invariant area == sources_among(apartments[..a]).sum(source => source.floor_area.units)
    invariant liters == sources_among(apartments[..a]).sum(source => spec_measured_liters(source))

    if apartment.hot_water_meters.is_empty() or has_failed_meter(apartment) { continue }
    count += 1
    area += apartment.floor_area.units
    liters += measured_liters(apartment)
  }

  if count == 0 { return none }
  WaterSample {
    apartments: count,
    floor_area: SquareMeters.units(area),
    hot_water: CubicMeters.units(liters),
  }
}

pub fn has_failed_meter(apartment: Apartment) -> Bool {
  apartment.hot_water_meters.any(entry => entry is :failed)
}

fn measured_liters(apartment: Apartment) -> Int {
  claim result == spec_measured_liters(apartment)

  apartment.hot_water_meters.sum(entry => entry.liters())
}

// Returns the hot water of all the apartments, with their estimates. The floor areas and the
// readings must fit in an Int.
pub fn building_liters(apartments: [Apartment]) -> i128 {
  claim result == apartments.sum(apartment => liters_billed(apartment, apartments))

  sample = water_sample_of(apartments)
  var liters: i128 = 0
  for a, apartment in apartments {
    invariant liters == apartments[..a].sum(earlier => liters_billed(earlier, apartments))

    liters += total_liters(apartment, sample)
  }

  liters
}

// Returns what an apartment measured plus any estimate. That can be too large for an Int, as when a
// huge apartment is estimated from a tiny one.
pub fn total_liters(apartment: Apartment, sample: WaterSample?) -> i128 {
  measured = measured_liters(apartment)
  if has_failed_meter(apartment) and sample is some(others) {
    return max(i128(measured), others.liters_for(apartment.floor_area))
  }

  measured
}

// Scales the sample's hot water to a floor area, to the nearest liter, a half up.
fn WaterSample.liters_for(self, area: SquareMeters) -> i128 {
  whole = i128(@floor_area.units)
  (2 * i128(@hot_water.units) * area.units + whole) / (2 * whole)
}

// Returns none if no meter of the apartment failed. Its building must have no problem.
pub fn meter_failure_of(apartment: Apartment, sample: WaterSample?) -> MeterFailure? {
  if not has_failed_meter(apartment) { return none }
  measured = measured_liters(apartment)
  added = CubicMeters.units(Int(total_liters(apartment, sample)) - measured)
  MeterFailure {
    measured: CubicMeters.units(measured),
    estimate: sample.map(others => WaterEstimate { hot_water: added, sample: others }),
  }
}

// The terms of the claims about hot water.

pub spec fn spec_has_failed_meter(apartment: Apartment) -> Bool {
  any entry in apartment.hot_water_meters { entry is :failed }
}

pub spec fn spec_measured_liters(apartment: Apartment) -> Int {
  apartment.hot_water_meters.sum(entry => match entry {
    :working(meter) => meter.end.units - meter.start.units
    :failed => 0
  })
}

// The apartments that an estimate is made from.
pub spec fn sources_among(apartments: [Apartment]) -> [Apartment] {
  apartments.filter(
    apartment => apartment.hot_water_meters.size > 0 and not spec_has_failed_meter(apartment)
  )
}

// What one of the apartments measured, plus any estimate.
pub spec fn liters_billed(apartment: Apartment, apartments: [Apartment]) -> Int {
  sources = sources_among(apartments)
  area = sources.sum(source => source.floor_area.units)
  measured = spec_measured_liters(apartment)
  if not spec_has_failed_meter(apartment) or area <= 0 { return measured }
  scaled = (
    2 * sources.sum(source => spec_measured_liters(source)) * apartment.floor_area.units + area
  ) / (2 * area)
  measured + max(scaled - measured, 0)
}

spec fn is_sample_of(sample: WaterSample?, apartments: [Apartment]) -> Bool {
  sources = sources_among(apartments)
  totals = sample else return sources.size == 0
  sources.size > 0
    and totals.apartments == sources.size
    and totals.floor_area.units == sources.sum(source => source.floor_area.units)
    and totals.hot_water.units == sources.sum(source => spec_measured_liters(source))
}

// Says that an apartment has a failure exactly when one of its meters failed. That gives what was
// measured, and the rest of its hot water as an estimate unless there's nothing to estimate from.
pub spec fn is_water_of(
  hot_water: CubicMeters,
  failure: MeterFailure?,
  apartment: Apartment,
  apartments: [Apartment],
) -> Bool {
  hot_water.units == liters_billed(apartment, apartments)
    and (failure is not none) == spec_has_failed_meter(apartment)
    and if failure is some(failed) {
      failed.measured.units == spec_measured_liters(apartment)
        and if failed.estimate is some(estimate) {
          is_sample_of(estimate.sample, apartments)
            and failed.measured.units + estimate.hot_water.units == hot_water.units
        } else {
          sources_among(apartments).size == 0
        }
    }
}
