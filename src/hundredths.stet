// A figure with two decimal places, which is never read from text that has three. In Danish 14.400
// means 14,400, but a plain Decimal drops the last zero and reads 14.40.

import format
import json

// `Unit` only keeps kroner, m² and percentages from being mixed up.
pub type Hundredths<Unit> = Decimal(2)

type PlainFigure = Decimal(2)

// Callers get this in place of `Decimal.read`.
pub fn Hundredths.read(text: Str) -> Hundredths<Unit>? {
  unless_three_places<Unit>(try PlainFigure.read(text), text)
}

fn unless_three_places<Unit>(figure: PlainFigure, written: Str) -> Hundredths<Unit>? {
  places = written.cut('.').1 else ""
  if places.size == 3 and places.bytes.all(byte => byte.is_digit()) { return none }
  Hundredths<Unit>.units(figure.units)
}

// It can't be read by a parser that has already turned 14.400 into a number, as a browser's does.
pub Hundredths<Unit> is format.AsWritten

// This line is for every format, so it also holds inside a caller's own JSON or CSV.
pub Hundredths<Unit> is format.Coded {
  fn put_to(self, edit out: F.Out, _: format.Levels) { out.put_units(@units, 2) }

  fn get_from<I: format.Reader of F.In>(edit input: I, _: format.Levels) -> Hundredths<Unit>? {
    // Stet's bytes hold a whole number of hundredths, with no point to misread.
    if F.medium.name == "bytes" { return Hundredths<Unit>.units(try input.units(2)) }

    figure = if F.is_json {
      written = try input.json(text => copy text)
      plain = json.decode<PlainFigure>(written) catch e {
        for reason in json_reasons {
          if reason == "{e.reason}" { input.is_unlike(reason) }
        }

        return none
      }

      unless_three_places<Unit>(plain, json.unquote(written) else written)
    } else {
      Hundredths<Unit>.read(try input.digits())
    }

    input.read_or_unfit(
      figure,
      "must have at most 2 digits after the point, and no thousands separator",
    )
  }
}

// Why JSON's reader refuses a plain Decimal. They're repeated here because a reader can only be
// given a constant as its reason.
const json_reasons: [Str] = [
  "is null",
  "must be a number",
  "is out of range",
  "must have at most 2 digits after the point",
]
