// Buildings as JSON, for tests to read as they are or with one change.

import json
import ../building { Building, Problem }
import ../settle { settle }

pub const example: Str = embed "../../examples/building.json"
pub const example_with_moves: Str = embed "../../examples/moves.json"

pub fn changed_example(from: Str, to: Str) -> Building {
  Building.from_json(example.replace(from, to))
}

// It has every field that a building needs, and nobody moved.
pub const source = """
  \{
    "name": "Lærkevej 12", "period": "2026", "bill": 10000,
    "rules": \{ "fixed_percent": 30, "hot_water_percent": 20 },
    "apartments": [\{
      "name": "A", "floor_area": 72.5, "advance_payments": 900.25,
      "hot_water_meters": [\{ "start": 0, "end": 12.345 }],
      "rooms": [\{
        "name": "kitchen", "kind": "kitchen", "outside_walls": 2,
        "radiators": [
          \{ "device": "1", "watts": 800, "reading": \{ "count": 412 } },
          \{ "device": "2", "watts": 600, "reading": "failed" }
        ]
      }]
    }]
  }
  """

pub const households_json = `
  [
    { "name": "Jensen", "advance_payments": 400 },
    { "name": "Empty", "moved_in": "2026-05-01", "advance_payments": 0 },
    { "name": "Holm", "moved_in": "2026-06-01", "advance_payments": 900.25 }
  ]
  `

pub const degree_days_json = "[520, 480, 450, 300, 120, 20, 0, 0, 60, 220, 360, 470]"

// Its apartment had three households, and has no `at_moves`.
pub const source_with_moves = """
  \{
    "name": "Lærkevej 12", "period": "2026", "bill": 10000,
    "rules": \{ "fixed_percent": 30, "hot_water_percent": 20 },
    "first_day": "2026-01-01", "last_day": "2026-12-31", "degree_days": {degree_days_json},
    "apartments": [\{
      "name": "A", "floor_area": 72.5, "households": {households_json},
      "hot_water_meters": ["failed", \{ "start": 10, "end": 40 }],
      "rooms": [\{
        "name": "kitchen", "kind": "kitchen", "outside_walls": 2,
        "radiators": [
          \{ "device": "1", "watts": 800, "reading": \{ "count": 412 } },
          \{ "device": "2", "watts": 600, "reading": "failed" }
        ]
      }]
    }]
  }
  """

// Returns why a text is refused, either as it's read or as it's settled.
pub fn verdict(text: Str) -> Text {
  _ = settle(Building.from_json(text)) catch e {
    return match e {
      json.Error(error) => "{error}"
      Problem(problem) => problem.message()
    }
  }

  "accepted"
}

// Returns the verdict on `source` after one change to it.
pub fn refusal(from: Str, to: Str) -> Text { verdict(source.replace(from, to)) }

// The same for `source_with_moves`.
pub fn move_refusal(from: Str, to: Str) -> Text { verdict(source_with_moves.replace(from, to)) }

// Returns the words for a mistake in the apartment of either source.
pub fn in_a(mistake: Str) -> Text { "in apartment \"A\", {mistake}" }
