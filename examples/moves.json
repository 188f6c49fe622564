{
  "name": "Lærkevej 12",
  "period": "2026",
  "bill": 51234.57,
  "rules": { "fixed_percent": 30, "hot_water_percent": 20 },
  "first_day": "2026-01-01",
  "last_day": "2026-12-31",
  "degree_days": [520, 480, 450, 300, 120, 20, 0, 0, 60, 220, 360, 470],
  "apartments": [
    {
      "name": "st. tv.",
      "floor_area": 72.5,
      "households": [
        { "name": "Jensen", "advance_payments": 4800 },
        { "name": "Holm", "moved_in": "2026-05-01", "advance_payments": 9600 }
      ],
      "hot_water_meters": [{ "start": 212.4, "end": 243.15, "at_moves": [224.9] }],
      "rooms": [
        { "name": "Stue", "kind": "living_room", "outside_walls": 2, "radiators": [
          { "device": "1011", "watts": 1400, "reading": { "count": 1820 }, "at_moves": [1100] },
          { "device": "1012", "watts": 900, "reading": { "count": 1510 }, "at_moves": [905] }
        ] },
        { "name": "Soveværelse", "kind": "bedroom", "outside_walls": 1, "radiators": [
          { "device": "1013", "watts": 900, "reading": { "count": 610 }, "at_moves": [410] }
        ] },
        { "name": "Bad", "kind": "bathroom", "outside_walls": 0, "radiators": [
          { "device": "1014", "watts": 400, "reading": { "count": 2240 }, "at_moves": [1000] }
        ] }
      ]
    },
    {
      "name": "st. th.",
      "floor_area": 58,
      "households": [
        { "name": "Berg", "advance_payments": 8550 },
        { "name": "Lund", "moved_in": "2026-10-16", "advance_payments": 2250 }
      ],
      "hot_water_meters": [{ "start": 98.02, "end": 114.9 }, "failed"],
      "rooms": [
        { "name": "Stue", "kind": "living_room", "outside_walls": 1, "radiators": [
          { "device": "1021", "watts": 1600, "reading": { "count": 1390 }, "at_moves": [1000] }
        ] },
        { "name": "Soveværelse", "kind": "bedroom", "outside_walls": 1, "radiators": [
          { "device": "1022", "watts": 800, "reading": "failed" }
        ] },
        { "name": "Bad", "kind": "bathroom", "outside_walls": 0, "radiators": [
          { "device": "1023", "watts": 400, "reading": { "count": 1730 } }
        ] }
      ]
    },
    {
      "name": "1. tv.",
      "floor_area": 72.5,
      "advance_payments": 14400,
      "hot_water_meters": [{ "start": 340.75, "end": 362 }, { "start": 0, "end": 19.48 }],
      "rooms": [
        { "name": "Stue", "kind": "living_room", "outside_walls": 3, "radiators": [
          { "device": "1111", "watts": 1600, "reading": { "count": 2050 } },
          { "device": "1112", "watts": 900, "reading": { "count": 1660 } }
        ] },
        { "name": "Soveværelse", "kind": "bedroom", "outside_walls": 2, "radiators": [
          { "device": "1113", "watts": 1000, "reading": { "count": 940 } }
        ] },
        { "name": "Bad", "kind": "bathroom", "outside_walls": 1, "radiators": [
          { "device": "1114", "watts": 500, "reading": { "count": 2480 } }
        ] }
      ]
    },
    {
      "name": "1. th.",
      "floor_area": 58,
      "advance_payments": 10800,
      "hot_water_meters": [{ "start": 55.5, "end": 67.625 }],
      "rooms": [
        { "name": "Stue", "kind": "living_room", "outside_walls": 2, "radiators": [
          { "device": "1121", "watts": 1800, "reading": { "count": 1120 } }
        ] },
        { "name": "Soveværelse", "kind": "bedroom", "outside_walls": 1, "radiators": [
          { "device": "1122", "watts": 800, "reading": { "count": 350 } }
        ] },
        { "name": "Bad", "kind": "bathroom", "outside_walls": 1, "radiators": [
          { "device": "1123", "watts": 500, "reading": { "count": 0 } }
        ] }
      ]
    }
  ]
}
