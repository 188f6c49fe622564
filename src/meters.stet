// Adds up each apartment's hot water, and estimates it where a meter failed.

import ./building { Apartment, CubicMeters, SquareMeters }

// The hot water of an apartment where one or more meters failed.
pub data MeterFailure {
  measured: CubicMeters,     // by its working meters
  estimate: WaterEstimate?,  // none if the building has no apartment to estimate from
}

// `hot_water` is what's added to the measured hot water.
pub data WaterEstimate { hot_water: CubicMeters, sample: WaterSample }

// The totals of the apartments that list meters, none of them failed.
pub data WaterSample { apartments: Int, floor_area: SquareMeters, hot_water: CubicMeters }

// Returns none if there's no such apartment. The floor areas and the readings must fit in an Int.
pub fn water_sample_of(apartments: [Apartment]) -> WaterSample? {
  count = apartments.count(is_fully_metered)
  if count == 0 { return none }
  area = apartments.sum(each_one => if is_fully_metered(each_one) {
    each_one.floor_area.units
  } else {
    0
  })

  liters = apartments.sum(each_one => if is_fully_metered(each_one) {
    measured_liters(each_one)
  } else {
    0
  })

  WaterSample {
    apartments: count,
    floor_area: SquareMeters.units(area),
    hot_water: CubicMeters.units(liters),
  }
}

fn is_fully_metered(apartment: Apartment) -> Bool {
  not apartment.hot_water_meters.is_empty() and not has_failed_meter(apartment)
}

pub fn has_failed_meter(apartment: Apartment) -> Bool {
  apartment.hot_water_meters.any(entry => entry is :failed)
}

fn measured_liters(apartment: Apartment) -> Int {
  apartment.hot_water_meters.sum(entry => entry.liters())
}

// Returns what an apartment measured plus any estimate. That can be too large for an Int, as when a
// huge apartment is estimated from a tiny one.
pub fn total_liters(apartment: Apartment, sample: WaterSample?) -> i128 {
  measured = measured_liters(apartment)
  if has_failed_meter(apartment) and sample is some(others) {
    return max(i128(measured), others.liters_for(apartment.floor_area))
  }

  measured
}

// Scales the sample's hot water to a floor area, to the nearest liter, a half up.
fn WaterSample.liters_for(self, area: SquareMeters) -> i128 {
  whole = i128(@floor_area.units)
  (2 * i128(@hot_water.units) * area.units + whole) / (2 * whole)
}

// Returns none if no meter of the apartment failed. Its building must have no problem.
pub fn meter_failure_of(apartment: Apartment, sample: WaterSample?) -> MeterFailure? {
  if not has_failed_meter(apartment) { return none }
  measured = measured_liters(apartment)
  added = CubicMeters.units(Int(total_liters(apartment, sample)) - measured)
  MeterFailure {
    measured: CubicMeters.units(measured),
    estimate: sample.map(others => WaterEstimate { hot_water: added, sample: others }),
  }
}

// The terms of the claims about hot water.

pub spec fn is_meter_failed(apartment: Apartment) -> Bool {
  any entry in apartment.hot_water_meters { entry is :failed }
}

pub spec fn liters_measured(apartment: Apartment) -> Int {
  apartment.hot_water_meters.sum(entry => match entry {
    :working(meter) => meter.end.units - meter.start.units
    :failed => 0
  })
}

// The apartments that an estimate is made from.
pub spec fn sources_among(apartments: [Apartment]) -> [Apartment] {
  apartments.filter(
    apartment => apartment.hot_water_meters.size > 0 and not is_meter_failed(apartment)
  )
}

// What one of the apartments measured, plus any estimate.
pub spec fn liters_billed(apartment: Apartment, apartments: [Apartment]) -> Int {
  sources = sources_among(apartments)
  area = sources.sum(source => source.floor_area.units)
  measured = liters_measured(apartment)
  if not is_meter_failed(apartment) or area <= 0 { return measured }
  scaled = (2 * sources.sum(source => liters_measured(source)) * apartment.floor_area.units + area)
    / (2 * area)
  measured + max(scaled - measured, 0)
}
