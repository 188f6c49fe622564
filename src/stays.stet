// Works out how long each household stayed, in days and in degree days.

import time { Date }
import ./building { Building, Household }

// Degree days are counted in steps this small, so that no day's are rounded. Every month's length
// divides it.
const steps_per_degree_day = 28 * 29 * 15 * 31

// The period, with the steps of degree days that each of its days has.
pub type Calendar { first_day: Date, last_day: Date, daily: List<Int> }

// Returns none if the building doesn't give its dates and degree days.
pub fn calendar_of(building: Building) -> Calendar? {
  first_day = try building.first_day
  last_day = try building.last_day
  months = try building.degree_days
  daily = first_day.through(last_day).map(
    day => months[day.month - 1] * steps_per_degree_day / time.days_in_month(day.year, day.month)
  )

  Calendar { first_day, last_day, daily }
}

// One household's time in its apartment. Both days are included.
pub data Stay { first_day: Date, last_day: Date, days: Int, degree_day_steps: Int }

// The households must be from a building that has no problem.
pub fn Calendar.stays_of(self, households: [Household]) -> List<Stay> {
  List.filled_by(households.size, i => {
    first_day = households[i].moved_in else @first_day
    last_day = if households.get(i + 1)?.moved_in is some(next) {
      next.plus_days(-1) else panic("a move is after the period's first day")
    } else {
      @last_day
    }

    own = @daily[
      time.days_between(@first_day, first_day)..time.days_between(@first_day, last_day) + 1
    ]
    Stay { first_day, last_day, days: own.size, degree_day_steps: own.sum() }
  })
}

pub type Measure = days | degree_days

// A household's time, and that of all who share something with it. Degree days are to the nearest
// hundredth here, but nothing is divided by these figures.
pub data Portion { measure: Measure, own: TimeFigure, all: TimeFigure }
pub type TimeFigure = Decimal(2) where it >= 0

// What some households divide by, when they divide by time.
pub data Weights { measure: Measure, each_stay: List<Int>, all: Int }

// Weighs the stays by that measure, or by days if none of them has any degree days.
pub fn weigh(stays: [Stay], measure: Measure) -> Weights {
  if measure is :degree_days and stays.any(stay => stay.degree_day_steps > 0) {
    steps = stays.map(stay => stay.degree_day_steps)
    return Weights { measure, all: steps.sum(), each_stay: steps }
  }

  days = stays.map(stay => stay.days)
  Weights { measure: :days, all: days.sum(), each_stay: days }
}

pub fn Weights.portion(self, index: Int) -> Portion {
  Portion { measure: @measure, own: @figure(@each_stay[index]), all: @figure(@all) }
}

fn Weights.figure(self, weight: Int) -> TimeFigure {
  steps = if @measure is :days { 1 } else { steps_per_degree_day }
  TimeFigure.units(weight.mul_div(100, steps, :half_up) else panic("a period is at most 731 days"))
}
