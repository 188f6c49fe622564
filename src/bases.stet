// Decides whether hot water and heating are divided by their readings or by floor area, from how
// much of the building is estimated.

import ./building { Building, CubicMeters, Percent, Rules }
import ./meters { WaterSample, has_failed_meter, sources_among, spec_has_failed_meter }
import ./radiators { Units }
import ./settlement { Basis, WaterBasis }

// Returns how much of the building's radiator size has a device that failed or wasn't read.
pub fn estimated_percent_of(building: Building) -> Percent {
  claim is_percent_of(result, spec_uncounted_watts(building), spec_watts(building))
  claim (result > building.rules.max_estimated_percent) == is_too_much_estimated(building)

  watts = building.watts()
  uncounted = building.uncounted_watts()
  prove watts == spec_watts(building) and uncounted == spec_uncounted_watts(building)
  prove 0 <= uncounted <= watts
  percent_of(uncounted, watts)
}

// Returns how much of the building's floor area is in apartments with a failed meter.
pub fn failed_meters_percent_of(building: Building) -> Percent {
  claim is_percent_of(result, area_failed(building), area_of(building))
  claim (result > building.rules.max_estimated_percent) == have_too_many_meters_failed(building)

  area = building.apartments.sum(apartment => apartment.floor_area.units)
  failed = building.apartments.sum(apartment => if has_failed_meter(apartment) {
    apartment.floor_area.units
  } else {
    0
  })

  percent_of(failed, area)
}

// It's rounded up, so that it's over a limit exactly when the true figure is.
fn percent_of(part: Int, whole: Int) -> Percent {
  if part == 0 { return 0 }
  Percent.units(
    part.mul_div(100_00, whole, :ceiling) else panic("a part is no more than the whole")
  )
}

pub fn water_basis_for(
  hot_water: CubicMeters,
  failed_percent: Percent,
  sample: WaterSample?,
  rules: Rules,
) -> WaterBasis {
  if failed_percent > rules.max_estimated_percent { return :too_much_estimated }
  if failed_percent > 0 and sample is none { return :nothing_to_estimate_from }
  if hot_water > 0 { :readings } else { :nothing_used }
}

pub fn heating_basis_for(units: Units, estimated_percent: Percent, rules: Rules) -> Basis {
  if estimated_percent > rules.max_estimated_percent { return :too_much_estimated }
  if units > 0 { :readings } else { :nothing_used }
}

// The terms of the claims about that, here and in `settle`.

pub spec fn is_too_much_estimated(building: Building) -> Bool {
  spec_uncounted_watts(building) * 100_00
    > building.rules.max_estimated_percent.units * spec_watts(building)
}

pub spec fn is_water_basis_of(
  basis: WaterBasis,
  hot_water: CubicMeters,
  building: Building,
) -> Bool {
  if have_too_many_meters_failed(building) { return basis is :too_much_estimated }
  if are_meters_set_aside(building) { return basis is :nothing_to_estimate_from }
  if hot_water > 0 { basis is :readings } else { basis is :nothing_used }
}

pub spec fn are_meters_set_aside(building: Building) -> Bool {
  have_too_many_meters_failed(building)
    or (area_failed(building) > 0 and sources_among(building.apartments).size == 0)
}

spec fn have_too_many_meters_failed(building: Building) -> Bool {
  area_failed(building) * 100_00 > building.rules.max_estimated_percent.units * area_of(building)
}

// Says that `percent` is that part of the whole, rounded up to a hundredth.
pub spec fn is_percent_of(percent: Percent, part: Int, whole: Int) -> Bool {
  if part == 0 { return percent == 0 }
  (percent.units - 1) * whole < part * 100_00 <= percent.units * whole
}

pub spec fn area_of(building: Building) -> Int {
  building.apartments.sum(apartment => apartment.floor_area.units)
}

pub spec fn area_failed(building: Building) -> Int {
  building.apartments.sum(apartment => if spec_has_failed_meter(apartment) {
    apartment.floor_area.units
  } else {
    0
  })
}

pub spec fn spec_watts(building: Building) -> Int {
  building.apartments.sum(
    apartment => apartment.rooms.sum(room => room.radiators.sum(radiator => radiator.watts))
  )
}

pub spec fn spec_uncounted_watts(building: Building) -> Int {
  building.apartments.sum(
    apartment => apartment.rooms.sum(
      room => room.radiators.sum(radiator => if radiator.reading is some(:failed) | none {
        radiator.watts
      } else {
        0
      })
    )
  )
}
