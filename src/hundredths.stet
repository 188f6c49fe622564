// A figure with two decimal places, which is never read from text that has three. In Danish 14.400
// means 14,400, but a plain Decimal drops the last zero and reads 14.40.

import format
import json

// `Unit` only keeps kroner, m² and percentages from being mixed up.
pub type Hundredths<Unit> = Decimal(2)

type PlainFigure = Decimal(2)

// Callers get this in place of `Decimal.read`.
pub fn Hundredths.read(text: Str) -> Hundredths<Unit>? {
  unless_three_places<Unit>(try PlainFigure.read(text), text)
}

// A thousands separator is followed by exactly three digits, so only such a figure has two
// meanings. 14.4000 has one, and is read as 14.40. A figure that would have to be rounded, such as
// 14.4005, has already been refused as a Decimal.
fn unless_three_places<Unit>(figure: PlainFigure, written: Str) -> Hundredths<Unit>? {
  places = written.cut('.').1 else ""
  if places.size == 3 and places.bytes.all(byte => byte.is_digit()) { return none }
  Hundredths<Unit>.units(figure.units)
}

// It can't be read by a parser that has already turned 14.400 into a number, as a browser's does.
pub Hundredths<Unit> is format.AsWritten

// This line is for every format, so it also holds inside a caller's own JSON or CSV.
pub Hundredths<Unit> is format.Coded {
  fn put_to(self, edit out: F.Out, _: format.Levels) { out.put_units(@units, 2) }

  fn get_from<I: format.Reader of F.In>(edit input: I, _: format.Levels) -> Hundredths<Unit>? {
    // Stet's bytes hold a whole number of hundredths, with no point to misread.
    if F.medium.name == "bytes" { return Hundredths<Unit>.units(try input.units(2)) }
    if F.is_json {
      get_from_json<Unit, I>(edit input)
    } else {
      get_from_digits<Unit, I>(edit input)
    }
  }
}

// JSON can also write a number with an exponent or in quotes, so its own reader gives the value,
// and the text as it's written gives the places.
fn get_from_json<Unit, I: format.Reader>(edit input: I) -> Hundredths<Unit>? {
  written = try input.json(text => copy text)
  plain = json.decode<PlainFigure>(written) catch e {
    for reason in json_reasons {
      if reason == "{e.reason}" { input.is_unlike(reason) }
    }

    return none
  }

  figure = unless_three_places<Unit>(plain, json.unquote(written) else written)
  input.read_or_unfit(figure, unfit_reason)
}

// Any other format, such as CSV, hands over the figure's text.
fn get_from_digits<Unit, I: format.Reader>(edit input: I) -> Hundredths<Unit>? {
  figure = Hundredths<Unit>.read(try input.digits())
  input.read_or_unfit(figure, unfit_reason)
}

const unfit_reason = "must have at most 2 digits after the point, and no thousands separator"

// Why JSON's reader refuses a plain Decimal. They're repeated here because a reader can only be
// given a constant as its reason.
const json_reasons: [Str] = [
  "is null",
  "must be a number",
  "is out of range",
  "must have at most 2 digits after the point",
]
