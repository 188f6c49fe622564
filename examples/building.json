{
  "name": "Lærkevej 12",
  "period": "2026",
  "bill": 51234.57,
  "rules": { "fixed_percent": 30, "hot_water_percent": 20 },
  "apartments": [
    {
      "name": "st. tv.",
      "floor_area": 72.5,
      "advance_payments": 14400,
      "hot_water_meters": [{ "start": 212.4, "end": 243.15 }],
      "rooms": [
        { "name": "Stue", "kind": "living_room", "outside_walls": 2, "radiators": [
          { "device": "1011", "watts": 1400, "reading": { "count": 1820 } },
          { "device": "1012", "watts": 900, "reading": { "count": 1510 } }
        ] },
        { "name": "Soveværelse", "kind": "bedroom", "outside_walls": 1, "radiators": [
          { "device": "1013", "watts": 900, "reading": { "count": 610 } }
        ] },
        { "name": "Bad", "kind": "bathroom", "outside_walls": 0, "radiators": [
          { "device": "1014", "watts": 400, "reading": { "count": 2240 } }
        ] }
      ]
    },
    {
      "name": "st. th.",
      "floor_area": 58,
      "advance_payments": 10800,
      "hot_water_meters": [{ "start": 98.02, "end": 114.9 }],
      "rooms": [
        { "name": "Stue", "kind": "living_room", "outside_walls": 1, "radiators": [
          { "device": "1021", "watts": 1600, "reading": { "count": 1390 } }
        ] },
        { "name": "Soveværelse", "kind": "bedroom", "outside_walls": 1, "radiators": [
          { "device": "1022", "watts": 800, "reading": "failed" }
        ] },
        { "name": "Bad", "kind": "bathroom", "outside_walls": 0, "radiators": [
          { "device": "1023", "watts": 400, "reading": { "count": 1730 } }
        ] }
      ]
    },
    {
      "name": "1. tv.",
      "floor_area": 72.5,
      "advance_payments": 14400,
      "hot_water_meters": [{ "start": 340.75, "end": 362 }, { "start": 0, "end": 19.48 }],
      "rooms": [
        { "name": "Stue", "kind": "living_room", "outside_walls": 3, "radiators": [
          { "device": "1111", "watts": 1600, "reading": { "count": 2050 } },
          { "device": "1112", "watts": 900, "reading": { "count": 1660 } }
        ] },
        { "name": "Soveværelse", "kind": "bedroom", "outside_walls": 2, "radiators": [
          { "device": "1113", "watts": 1000, "reading": { "count": 940 } }
        ] },
        { "name": "Bad", "kind": "bathroom", "outside_walls": 1, "radiators": [
          { "device": "1114", "watts": 500, "reading": { "count": 2480 } }
        ] }
      ]
    },
    {
      "name": "1. th.",
      "floor_area": 58,
      "advance_payments": 10800,
      "hot_water_meters": [{ "start": 55.5, "end": 67.625 }],
      "rooms": [
        { "name": "Stue", "kind": "living_room", "outside_walls": 2, "radiators": [
          { "device": "1121", "watts": 1800, "reading": { "count": 1120 } }
        ] },
        { "name": "Soveværelse", "kind": "bedroom", "outside_walls": 1, "radiators": [
          { "device": "1122", "watts": 800, "reading": { "count": 350 } }
        ] },
        { "name": "Bad", "kind": "bathroom", "outside_walls": 1, "radiators": [
          { "device": "1123", "watts": 500, "reading": { "count": 0 } }
        ] }
      ]
    }
  ]
}
