// Kroner, m² and percentages with three decimal places are refused, however a caller reads them.

import bytes { Bytes }
import csv
import json { Json }
import ./building { Amount, Building, Kroner, Percent, SquareMeters }
import ./helpers/drawn { Drawn }
import ./helpers/drawn_moves { Moves }

type Way = from_json | strict | lenient | in_list | in_record | from_document | from_tree

data Estate is Json { building: Building }

fn read_building(way: Way, text: Str) -> Building fails json.Error {
  match way {
    :from_json => Building.from_json(text)
    :strict => json.decode_strict<Building>(text)
    :lenient => json.decode<Building>(text)
    :in_list => json.decode<List<Building>>("[{text}]")[0]
    :in_record => json.decode<Estate>("\{\"building\": {text}}").building
    :from_document => json.parse(text).root().decode<Building>()
    :from_tree => json.parse(text).tree().root().decode<Building>()
  }
}

data Figure { field: Str, from: Int, to: Int }

// Finds every figure that's written with two decimal places, so one that's added later is covered.
fn figures_in(text: Str) -> List<Figure> {
  var found = List<Figure>()
  for point, byte in text.bytes {
    if byte != '.' or text[point + 3].is_digit() { continue }
    colon = text[..point].find_last(':') else panic("a figure has a field")
    field = text[..colon - 1].cut_last('"').1 else panic("a field's name is in quotes")
    found.push(Figure { field, from: colon + 1, to: point + 3 })
  }

  found
}

test "a building is read exactly, and refused by the field's name for any third place" (
  drawn: Drawn,
  moves: Moves,
  quote: Bool,
) {
  way = each(Way.all)
  building = moves.added_to(drawn.building())
  text = json.encode(building)
  expect read_building(way, text) == building

  // The bill and the rules have five, and each of three or more apartments has two or more.
  figures = figures_in(text)
  expect figures.size >= 11
  for figure in figures {
    longer = text[figure.from..figure.to] + "0"
    changed =
      text[..figure.from] + (if quote { json.quote(longer) } else { longer }) + text[figure.to..]
    _ = read_building(way, changed) catch e {
      expect "{e}".contains("{figure.field}\": must have at most 2 digits after the point")
      continue
    }

    panic("{figure.field} was read from {longer}")
  }
}

data OwnRecord is Json, csv.Csv {
  balance: Kroner,
  paid: Amount,
  area: SquareMeters,
  share: Percent,
}

type Figures = Int where 1 <= it <= 100_00

test "so is a figure in a caller's own JSON or CSV, or by itself" (units: Figures) {
  exact = Kroner.units(units).text()
  longer = each(-1..4)
  [a, b, c, d] = [0, 1, 2, 3].map(i => if i == longer { exact + "0" } else { exact }) else never
  record = match each("JSON", "CSV") {
    "JSON" =>
      json.try_decode<OwnRecord>("\{\"balance\":{a},\"paid\":{b},\"area\":{c},\"share\":{d}}")
    else => some(
      csv.decode<OwnRecord>("balance,paid,area,share\n{a},{b},{c},{d}\n", ',')[0]
    ) catch _ {
      none
    }
  }

  expect record.map(own => [own.balance.units, own.paid.units, own.area.units, own.share.units])
    == if longer < 0 { some([units; 4]) } else { none }
  expect Kroner.read(exact)?.units == units and Kroner.read(exact + "0") is none
}

type PlainKroner = Decimal(2)
data PlainPayment is Json { paid: PlainKroner }
data Payment is Json, Bytes { paid: Kroner }

fn read_back<T: Json + Owned>(text: Str) -> Text {
  json.encode(json.decode_strict<T>(text) catch e { return "{e}" })
}

test "any other JSON is read or refused just as a plain Decimal is" {
  figure = each(
    "14.4",
    "-14.40",
    "14.4000",
    "1.440e4",
    "1e0000",
    `"14.40"`,
    "14.405",
    "1e30",
    "1e-5",
    "null",
    "true",
    "[]",
    `"kr"`,
    `"+14"`,
    `".5"`,
    `"14."`,
    `"14,40"`,
    "14.",
  )
  text = "\{\"paid\": {figure}}"
  expect read_back<Payment>(text) == read_back<PlainPayment>(text)
}

test "a figure reads back from a caller's bytes" (payment: Payment) {
  expect bytes.try_decode<Payment>(bytes.encode(payment)) == payment
}
