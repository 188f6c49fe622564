// Chooses which shares say "includes an estimate". The rule is the same for an apartment and for a
// household: a share is marked if it's divided by use, and some of its own use is estimated.

import ./settlement { HouseholdStatement, Settlement, Statement }

// Whether some of an apartment's or a household's own use is estimated, even if the estimate is 0.
pub data EstimatedUse { hot_water: Bool, heat: Bool }

pub fn estimated_in_apartment(statement: Statement) -> EstimatedUse {
  claim result.hot_water == (statement.meter_failure is not none)
  claim result.heat == statement.has_estimate()

  EstimatedUse { hot_water: statement.meter_failure is not none, heat: statement.has_estimate() }
}

pub fn estimated_in_household(household: HouseholdStatement) -> EstimatedUse {
  claim result.hot_water == household.has_water_estimate()
  claim result.heat == household.has_heat_estimate()

  EstimatedUse { hot_water: household.has_water_estimate(), heat: household.has_heat_estimate() }
}

pub fn heating_mark(settlement: Settlement, estimated: EstimatedUse) -> Text {
  claim (result == "includes an estimate")
    == (settlement.heating_basis is :readings and estimated.heat)

  mark_if(settlement.heating_basis is :readings and estimated.heat)
}

pub fn hot_water_mark(settlement: Settlement, estimated: EstimatedUse) -> Text {
  claim (result == "includes an estimate")
    == (settlement.hot_water_basis is :readings and estimated.hot_water)

  mark_if(settlement.hot_water_basis is :readings and estimated.hot_water)
}

// A line in the summary has one mark, for either share or both.
pub fn summary_mark(settlement: Settlement, estimated: EstimatedUse) -> Text {
  claim (result == "includes an estimate")
    == ((settlement.heating_basis is :readings and estimated.heat)
      or (settlement.hot_water_basis is :readings and estimated.hot_water))

  heating = heating_mark(settlement, estimated)
  if heating.is_empty() { hot_water_mark(settlement, estimated) } else { heating }
}

fn mark_if(is_estimated: Bool) -> Text {
  if is_estimated { "includes an estimate" } else { "" }
}
