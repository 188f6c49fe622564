// Adds random moves to a drawn building. None is refused.

import random { Rng }
import time { Date }
import ../building { Amount, AtMove, Building, Count, CubicMeters, DegreeDays, Household }
import ./samples { date }

type Days = Int where 2 <= it <= 731

// The seed decides who moves when, what's read, and which months have no degree days.
pub type Moves { start: u16, days: Days, months: [DegreeDays; 12], seed: u32 }

// Each household gets a name of its own, which is one word.
pub fn Moves.added_to(self, take unmoved: Building) -> Building {
  var rng = random.new(@seed), months = @months
  for edit month in months {
    if rng.below(3) == 0 { month = 0 }
  }

  first_day = after(date("1990-01-01"), @start)
  var building = Building {
    ..unmoved,
    first_day,
    last_day: after(first_day, @days - 1),
    degree_days: months,
  }

  for edit apartment in building.apartments {
    days = Set.of(List.filled_by(rng.below(5), _ => 1 + rng.below(@days - 1))).keys().sorted()
    if days.is_empty() { continue }

    // The households' payments add up to what the apartment's were.
    paid = apartment.advance_payments?.units else panic("nobody has moved yet")
    sums = [0] + rising(0, paid, days.size, edit rng) + [paid]
    apartment.advance_payments = none
    apartment.households = List.filled_by(days.size + 1, i => Household {
      name: "Family{i}of{apartment.name}",
      moved_in: if i == 0 { none } else { after(first_day, days[i - 1]) },
      advance_payments: Amount.units(sums[i + 1] - sums[i]),
    })

    for edit entry in apartment.hot_water_meters {
      if edit entry is :working(meter) and rng.below(4) > 0 {
        shown = rising(meter.start.units, meter.end.units, days.size, edit rng)
        meter.at_moves = shown.map(liters => maybe_read(CubicMeters.units(liters), edit rng))
      }
    }

    for edit room in apartment.rooms {
      for edit radiator in room.radiators {
        if radiator.reading is some(:count(count)) and rng.below(4) > 0 {
          counts = rising(0, count, days.size, edit rng)
          radiator.at_moves = counts.map(counted => maybe_read(Count(counted), edit rng))
        }
      }
    }
  }

  building
}

fn after(day: Date, days: Int) -> Date {
  day.plus_days(days) else panic("it's before the year 9999")
}

// Returns numbers from `low` to `high` that never fall. They're often at one end.
fn rising(low: Int, high: Int, size: Size, edit rng: Rng) -> List<Int> {
  List
    .filled_by(size, _ => match rng.below(6) {
      0 => low
      1 => high
      else => low + Int(i128(high - low) * rng.below(1000) / 1000)
    })
    .sorted()
}

fn maybe_read<Figure: Plain>(figure: Figure, edit rng: Rng) -> AtMove<Figure> {
  if rng.below(3) == 0 { :unread } else { :read(figure) }
}
