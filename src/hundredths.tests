// Kroner, m² and percentages with three decimal places are refused, however a caller reads them.

import bytes { Bytes }
import csv
import json { Json }
import ./building { Amount, Building, Kroner, Percent, SquareMeters }
import ./helpers/drawn { Drawn }
import ./helpers/drawn_moves { Moves }
import ./helpers/sources { move_refusal, refusal, source }

test "14.400 kroner, as a Dane writes 14,400, isn't read as 14.40" {
  expect refusal("900.25", each("14.400", `"14.400"`))
    == `"apartments[0].advance_payments": must have at most 2 digits after the point, and no thousands separator`
}

test "14.400 kroner is refused in a household's payments" {
  expect move_refusal("900.25", "14.400")
    == `"apartments[0].households[2].advance_payments": must have at most 2 digits after the point, and no thousands separator`
}

test "the general JSON reader refuses 14.400 kroner, in a file of several buildings" {
  buildings = "[{source}, {source.replace("900.25", "14.400")}]"
  expect json.decode_strict<List<Building>>(buildings) fails json.Error {
    path: "[1].apartments[0].advance_payments",
    ..,
  }
}

test "a percentage with three decimal places is refused by its field's name" {
  rules = """
    "fixed_percent": 30, "hot_water_percent": 20,
    "discount_percent_per_wall": 5, "max_estimated_percent": 25
    """
  (field, figure) = each(
    ("fixed_percent", 30),
    ("hot_water_percent", 20),
    ("discount_percent_per_wall", 5),
    ("max_estimated_percent", 25),
  )
  expect refusal(
    `"fixed_percent": 30, "hot_water_percent": 20`,
    rules.replace("{field}\": {figure}", "{field}\": {figure}.000"),
  ) == "\"rules.{field}\": must have at most 2 digits after the point, and no thousands separator"
}

// Returns each of the source's fields that holds a number, such as ("bill", "10000").
fn numbers_in_source() -> List<(Str, Str)> {
  pieces = source.split_text(`": `).list()
  var found = List<(Str, Str)>()
  for i in 1..pieces.size {
    if not pieces[i][0].is_digit() { continue }
    field = pieces[i - 1].cut_last('"').1 else panic("a field's name is in quotes")
    found.push((field, pieces[i].cut(',').0.cut(' ').0))
  }

  found
}

// Returns the building that's read with one figure rewritten, or none if that's refused.
fn read_with(field: Str, from: Str, to: Str) -> Building? {
  Building.from_json(source.replace("\"{field}\": {from}", "\"{field}\": {to}")) catch _ { none }
}

type Thousands = Int where 1 <= it <= 999
type Digit = Int where 0 <= it <= 9

test "no figure is changed by a thousands separator" (thousands: Thousands, a: Digit, b: Digit) {
  rest = each("000", "{a}00", "{a}{b}0", "{a}0{b}")
  separated = "{thousands}{each(".", ",", " ")}{rest}"
  written = each(separated, json.quote(separated))
  expect numbers_in_source().size == 11
  for (field, figure) in numbers_in_source() {
    // A meter shows three decimal places, so there 1.234 is taken as it stands.
    if field is "start" | "end" { continue }
    building = read_with(field, figure, written)
    expect building is none or building == read_with(field, figure, "{thousands}{rest}")
  }
}

test "kroner and areas with up to two decimal places are read exactly" (
  whole: u32,
  a: Digit,
  b: Digit,
) {
  (places, hundredths) = each(("", 0), (".{a}", 10 * a), (".{a}{b}", 10 * a + b))
  written = "{Int(whole) + 1}{places}"
  expected = (Int(whole) + 1) * 100 + hundredths
  expect read_with("bill", "10000", written)?.bill.units == expected
  expect read_with("floor_area", "72.5", written)?.apartments[0].floor_area.units == expected
  expect read_with("advance_payments", "900.25", written)?.apartments[0].advance_payments?.units
    == expected
}

type Way = from_json | strict | lenient | in_list | in_record | from_document | from_tree

data Estate is Json { building: Building }

fn read_building(way: Way, text: Str) -> Building fails json.Error {
  match way {
    :from_json => Building.from_json(text)
    :strict => json.decode_strict<Building>(text)
    :lenient => json.decode<Building>(text)
    :in_list => json.decode<List<Building>>("[{text}]")[0]
    :in_record => json.decode<Estate>("\{\"building\": {text}}").building
    :from_document => json.parse(text).root().decode<Building>()
    :from_tree => json.parse(text).tree().root().decode<Building>()
  }
}

data Figure { field: Str, from: Int, to: Int }

// Finds every figure that's written with two decimal places, so one that's added later is covered.
fn two_place_figures(text: Str) -> List<Figure> {
  var found = List<Figure>()
  for point, byte in text.bytes {
    if byte != '.' or text[point + 3].is_digit() { continue }
    colon = text[..point].find_last(':') else panic("a figure has a field")
    field = text[..colon - 1].cut_last('"').1 else panic("a field's name is in quotes")
    found.push(Figure { field, from: colon + 1, to: point + 3 })
  }

  found
}

test "a building is read exactly, and refused by the field's name for any third place" (
  drawn: Drawn,
  moves: Moves,
  quote: Bool,
) {
  set_time_limit(120s)
  way = each(Way.all)
  building = moves.added_to(drawn.building())
  text = json.encode(building)
  expect read_building(way, text) == building

  // The bill and the rules have five, and each of three or more apartments has two or more.
  figures = two_place_figures(text)
  expect figures.size >= 11
  for figure in figures {
    longer = text[figure.from..figure.to] + "0"
    changed =
      text[..figure.from] + (if quote { json.quote(longer) } else { longer }) + text[figure.to..]
    _ = read_building(way, changed) catch e {
      expect "{e}".contains("{figure.field}\": must have at most 2 digits after the point")
      continue
    }

    panic("{figure.field} was read from {longer}")
  }
}

data OwnRecord is Json, csv.Csv {
  balance: Kroner,
  paid: Amount,
  area: SquareMeters,
  share: Percent,
}

type AnyHundredths = Int where 1 <= it <= 100_00

test "a third place is refused in a caller's own JSON or CSV, and in a figure by itself" (
  units: AnyHundredths,
) {
  exact = Kroner.units(units).text()
  longer = each(-1..4)
  [a, b, c, d] = [0, 1, 2, 3].map(i => if i == longer { exact + "0" } else { exact }) else never
  record = match each("JSON", "CSV") {
    "JSON" =>
      json.try_decode<OwnRecord>("\{\"balance\":{a},\"paid\":{b},\"area\":{c},\"share\":{d}}")
    else => some(
      csv.decode<OwnRecord>("balance,paid,area,share\n{a},{b},{c},{d}\n", ',')[0]
    ) catch _ {
      none
    }
  }

  expect record.map(own => [own.balance.units, own.paid.units, own.area.units, own.share.units])
    == if longer < 0 { some([units; 4]) } else { none }
  expect Kroner.read(exact)?.units == units and Kroner.read(exact + "0") is none
}

type PlainKroner = Decimal(2)
data PlainPayment is Json { paid: PlainKroner }
data Payment is Json, Bytes { paid: Kroner }

fn read_back<T: Json + Owned>(text: Str) -> Text {
  json.encode(json.decode_strict<T>(text) catch e { return "{e}" })
}

test "a figure that isn't like 14.400 is read or refused just as a plain Decimal is" {
  figure = each(
    "14.4",
    "-14.40",
    "14.4000",
    "1.440e4",
    "1e0000",
    `"14.40"`,
    "14.405",
    "1e30",
    "1e-5",
    "null",
    "true",
    "[]",
    `"kr"`,
    `"+14"`,
    `".5"`,
    `"14."`,
    `"14,40"`,
    "14.",
  )
  text = "\{\"paid\": {figure}}"
  expect read_back<Payment>(text) == read_back<PlainPayment>(text)
}

test "a figure reads back from a caller's bytes" (payment: Payment) {
  expect bytes.try_decode<Payment>(bytes.encode(payment)) == payment
}
