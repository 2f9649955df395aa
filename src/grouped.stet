// The answer to a report.
import json { Json }
import ./notation
import ./pattern { Match }
import ./pins { Pins }
import ./template { Template }
import ./words { Piece }

pub data Grouped { group: Int, template: Text, values: List<Text> }
pub Grouped is Json

pub spec fn Grouped.message(self) -> [u8]? { notation.filled(@template.bytes, @values) }

pub fn Grouped.of_template(number: Int, template: Template, pieces: [Piece]) -> Grouped {
  proved require template.covers(pieces)
  claim result.message() == words.joined(pieces)
  claim result.values == template.words_in_blanks(pieces, pieces.size)
  claim every pins: Pins {
    if template.holds(pieces, pins) { pins.has_none_of(result.values) }
  }

  written = template.write(pieces)
  Grouped { group: number, template: written.template, values: written.values }
}

pub fn Grouped.of_match(number: Int, found: Match, pins: Pins) -> Grouped {
  written = found.write(pins)
  Grouped { group: number, template: written.template, values: written.values }
}
