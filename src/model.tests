// Compares `settle` with a slow and obvious version of the rules in README.md, on small buildings
// whose rooms are often alike.

import ./building { Amount, Building, CubicMeters, Percent, Reading, RoomKind, SquareMeters }
import ./samples { apartment, building_of, radiator, room }
import ./settlement { settle }

type Owner = Int where 0 <= it < 3
type Kind = Int where 0 <= it < 3
type Walls = u8 where it < 3
type RadiatorSize = Int where 1 <= it <= 3000
type Area = Int where 1 <= it <= 200_00

// A radiator that's alone in its room. It has no count if its device failed.
type Device { owner: Owner, kind: Kind, walls: Walls, watts: RadiatorSize, count: u16? }
type Home { area: Area, liters: u16, advance: u32 }

type Case {
  bill: u32,
  wall_percent: Walls,
  limit: Percent,
  homes: [Home; 3],
  devices: List<Device>,
}

fn Case.building(self) -> Building {
  var building = building_of(List.filled_by(3, i => {
    home = @homes[i]
    apartment(
      "{i}",
      [],
      SquareMeters.units(home.area),
      CubicMeters.units(home.liters),
      Amount.units(home.advance),
    )
  }))

  building.bill = Amount.units(@bill)
  building.rules.discount_percent_per_wall = Percent(7 * @wall_percent)
  building.rules.max_estimated_percent = @limit
  for i, device in @devices {
    reading: Reading = if device.count is some(count) { :count(count) } else { :failed }
    building.apartments[device.owner].rooms.push(room(RoomKind.all[device.kind], device.walls, [
      radiator("{i}", device.watts, reading),
    ]))
  }

  building
}

fn nearest(numerator: Int, denominator: Int) -> Int {
  (2 * numerator + denominator) / (2 * denominator)
}

fn Case.measured(self, device: Device) -> Int {
  count = device.count else panic("only a working device is measured")
  nearest(Int(count) * device.watts * (100 - 7 * Int(@wall_percent) * device.walls), 100)
}

fn Case.thousandths(self, device: Device) -> Int {
  if device.count is not none { return @measured(device) }

  working = @devices.filter(other => other.count is not none)
  same_kind = working.filter(other => other.kind == device.kind)
  same_walls = same_kind.filter(other => other.walls == device.walls)
  for others in [same_walls, same_kind, working] {
    if others.is_empty() { continue }
    return nearest(
      others.sum(other => @measured(other)) * device.watts,
      others.sum(other => other.watts),
    )
  }

  0
}

// Rounds each share down, and then hands out the øre that are left, one at a time.
fn split(cost: Int, weights: [Int]) -> List<Int> {
  whole = weights.sum()
  var shares = weights.map(weight => Int(i128(cost) * weight / whole))
  var lost = weights.map(weight => Int(i128(cost) * weight % whole))
  while shares.sum() < cost {
    var next = 0
    for i in 0..lost.size {
      if lost[i] > lost[next] { next = i }
    }

    shares[next] += 1
    lost[next] = -1
  }

  shares
}

// Returns each household's fixed, hot water and heating shares, and its balance.
fn Case.expected(self) -> List<[Int; 4]> {
  areas = @homes.map(home => Int(home.area))
  liters = @homes.map(home => Int(home.liters))
  units = List.filled_by(
    3,
    i => @devices.filter(device => device.owner == i).sum(device => @thousandths(device)),
  )
  failed = @devices.filter(device => device.count is none).sum(device => device.watts)
  is_too_much = failed * 100_00 > @limit.units * @devices.sum(device => device.watts)

  costs = split(@bill, [30, 20, 50])
  fixed = split(costs[0], areas)
  water = split(costs[1], if liters.sum() == 0 { areas } else { liters })
  heating = split(costs[2], if is_too_much or units.sum() == 0 { areas } else { units })
  List.filled_by(3, i => [
    fixed[i],
    water[i],
    heating[i],
    fixed[i] + water[i] + heating[i] - @homes[i].advance,
  ])
}

test "a settlement matches the model to the øre" (case: Case) {
  actual = settle(case.building()).statements.map(statement => {
    shares = statement.shares
    [shares.fixed.units, shares.hot_water.units, shares.heating.units, statement.balance.units]
  })

  expect actual == case.expected()
}

test "each radiator's units match the model" (case: Case) {
  for owner, statement in settle(case.building()).statements {
    expected =
      case.devices.filter(device => device.owner == owner).map(device => case.thousandths(device))
    expect statement.rooms.map(usage => usage.radiators[0].usage.units().units) == expected
  }
}

test "a failed device is never billed as if it counted more than every working one" (case: Case) {
  highest = case.devices.filter_map(device => device.count).max() else 0
  for statement in settle(case.building()).statements {
    for usage in statement.rooms {
      line = usage.radiators[0]
      expect line.usage.units().units <= Int(highest) * line.watts
    }
  }
}

test "the order of the apartments moves at most an øre of each part" (case: Case) {
  var building = case.building()
  forward = settle(building).statements
  building.apartments.reverse()
  for i, statement in settle(building).statements.reversed() {
    expect statement.rooms == forward[i].rooms
    expect (statement.total.units - forward[i].total.units).abs() <= 3
  }
}
