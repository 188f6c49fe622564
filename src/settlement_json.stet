// How a settlement is written as JSON, or in any other format that a caller chooses.

part of settlement

// Where no meter failed, nobody moved or there was access, the JSON says nothing about that.
pub Statement is Json { omits_defaults = true }

// `omits_defaults` doesn't work on a Percent, which has a reader of its own. So a settlement is
// written as this, where a `failed_meters_percent` of 0 is none. It has every field of Settlement,
// in the same order.
pub data WrittenSettlement {
  building: Name,
  period: Name,
  bill: Amount,
  rules: Rules,
  costs: Parts,
  totals: Quantities,
  estimated_percent: Percent,
  failed_meters_percent: Percent?,
  hot_water_basis: WaterBasis,
  heating_basis: Basis,
  statements: List<Statement>,
}

pub WrittenSettlement is Json { null_is_none = false }

pub Settlement is StandIn {
  fn stand_in(self) -> WrittenSettlement {
    WrittenSettlement {
      building: @building,
      period: @period,
      bill: @bill,
      rules: @rules,
      costs: @costs,
      totals: @totals,
      estimated_percent: @estimated_percent,
      failed_meters_percent: if @failed_meters_percent > 0 { @failed_meters_percent } else { none },
      hot_water_basis: @hot_water_basis,
      heating_basis: @heating_basis,
      statements: @statements,
    }
  }

  fn from_stand_in(take written: WrittenSettlement) -> Settlement? {
    Settlement {
      building: written.building,
      period: written.period,
      bill: written.bill,
      rules: written.rules,
      costs: written.costs,
      totals: written.totals,
      estimated_percent: written.estimated_percent,
      failed_meters_percent: written.failed_meters_percent else 0,
      hot_water_basis: written.hot_water_basis,
      heating_basis: written.heating_basis,
      statements: written.statements,
    }
  }
}
