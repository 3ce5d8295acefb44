// The whole job, from a parsed font to the contents of the output files. The claims here are the
// rules of NOTES.md, as a kernel and a user would find them in those files.
import ./cell { Cell }
import ./export
import ./filling { Fill }
import ./font { Font }
import ./glyphs { Glyphs }
import ./lines
import ./packing { Packing, Request }
import ./picture { Edges, Picture }
import ./report
import ./samples { Usage }
import ./slots { is_in_ranges }

pub data Conversion {
  fitted: Glyphs,
  packed: Packing,
  glyph_file: List<u8>,
  lookup_file: List<u8>,
  header_file: Text,
  report_file: Text,
}

spec fn Conversion.slot_for(self, code: Int) -> Int { export.found_slot(@lookup_file, code) }

// Whether a kernel that's asked to print this code point draws just this picture.
spec fn Conversion.prints(self, code: Int, picture: Picture, cell: Cell) -> Bool {
  picture.width == cell.width
    and picture.height == cell.height
    and export.draws(@glyph_file, @slot_for(code), cell, picture)
}

// Whether the code point is printed as `shown` is drawn, with any clipping of that in the report.
spec fn Conversion.prints_as(self, code: Int, shown: Char, cell: Cell) -> Bool {
  @fitted.get(shown) is some(glyph)
    and @prints(code, glyph.picture, cell)
    and report.tells_clipping(@report_file, shown, glyph)
}

spec fn Conversion.prints_stand_in(self, char: Char, usage: Usage, cell: Cell) -> Bool {
  @packed.entries.get(char)?.stand_in is some(stand_in)
    and @prints_as(Int(char), stand_in, cell)
    and report.tells_stand_in(@report_file, char, stand_in, @packed, @fitted, usage)
}

// A character whose picture is in the table shows it. Any other of the font or the samples shows
// the stand-in that the report names, and the rest show the replacement.
spec fn Conversion.accounts_for(self, char: Char, usage: Usage, cell: Cell) -> Bool {
  opaque
  if packing.is_resident(char, @packed.slots, @fitted) {
    @prints_as(Int(char), char, cell)
  } else if @fitted.has(char) or usage.has(char) {
    @prints_stand_in(char, usage, cell)
  } else {
    @prints_as(Int(char), @packed.replacement, cell)
  }
}

spec fn Conversion.prints_touching(self, char: Char, edges: Edges, cell: Cell) -> Bool {
  opaque
  any picture: Picture {
    @prints(Int(char), picture, cell) and picture.edges().includes(edges)
  }
}

pub fn convert(font: Font, fills: [Fill], cell: Cell, request: Request) -> Conversion {
  // A character's own picture is its drawing in the first font that has it, fitted to the cell.
  claim if succeeds { filling.are_first_choices(result.fitted, font, fills, cell) }

  // Rule 9 is proved of these glyphs, in filling.stet.
  claim if succeeds { result.fitted == filling.collect(font, fills, cell) }

  // Rule 1: a required character is in its slot, with its own picture.
  claim if succeeds {
    every char, slot in request.required {
      result.slot_for(Int(char)) == slot and result.prints_as(Int(char), char, cell)
    }
  }

  // Rule 2: the table has the slots that were asked for, and no lookup points outside it.
  claim if succeeds {
    result.glyph_file.size == request.slot_count * (cell.height * export.stride(cell))
      and export.is_searchable(result.lookup_file)
      and every code: u32 { 0 <= result.slot_for(code) < request.slot_count }
  }

  // Rules 3 and 5: a character shows its own pixels, or the report says what it shows and lacks.
  claim if succeeds {
    every char: Char { result.accounts_for(char, request.usage, cell) }
  }

  // Rule 4: whatever is printed for a line-drawing character touches the edges that its grid did.
  claim if succeeds {
    every char, glyph in result.fitted {
      not lines.is_line(char) or result.prints_touching(char, glyph.drawing.grid().edges(), cell)
    }
  }

  // Rule 6: glyphs.bin is the table that was packed, whose slots went to the most printed pictures.
  claim if succeeds {
    packing.is_awarded_by_usage(result.packed, result.fitted, request)
      and every slot, held in result.packed.slots.pictures {
        export.draws(result.glyph_file, slot, cell, held)
      }
  }

  // Rule 10: a reserved slot is blank, and no code point is looked up to it.
  claim if succeeds {
    every slot in 0..request.slot_count {
      if is_in_ranges(slot, request.reserved) { export.draws(result.glyph_file, slot, cell, none) }
    }
  }

  claim if succeeds {
    every code: u32 { not is_in_ranges(result.slot_for(code), request.reserved) }
  }

  // Rule 11: if any other slot is empty, every character of the fonts shows its own picture.
  claim if succeeds {
    every slot, held in result.packed.slots.pictures {
      if held is none and not is_in_ranges(slot, request.reserved) {
        every char, _ in result.fitted { result.prints_as(Int(char), char, cell) }
      }
    }
  }

  fitted = filling.collect(font, fills, cell)
  packed = packing.pack(fitted, request)
  glyph_file = export.glyph_table(packed, cell)
  lookup_file = export.lookup_table(packed)
  header_file = export.c_header(packed, cell)
  report_file = report.write(packed, fitted, request.usage, cell, fills)
  made = Conversion { fitted, packed, glyph_file, lookup_file, header_file, report_file }

  prove every char: Char { made.accounts_for(char, request.usage, cell) } by {
    char_is_accounted_for(made, char, request.usage, cell)
  }

  prove every char, glyph in made.fitted {
    if lines.is_line(char) {
      made.prints_touching(char, glyph.drawing.grid().edges(), cell)
    }
  } by {
    joins_are_touched(made, char, request.usage, cell)
  }

  prove every code: u32 {
    made.packed.slots.pictures.get(made.slot_for(code)) is some(some(_))
  } by {
    code_has_filled_slot(made, code, request.usage, cell)
  }

  prove every char, _ in made.fitted {
    made.packed.slots.is_full() or made.prints_as(Int(char), char, cell)
  } by {
    char_is_shown_unless_full(made, char, request, cell)
  }

  made
}

// What the stages of `convert` claim, which the lemmas below put together.
spec fn is_consistent(made: Conversion, usage: Usage, cell: Cell) -> Bool {
  Conversion { fitted, packed, .. } = made
  (every _, glyph in fitted {
    glyph.picture.width == cell.width and glyph.picture.height == cell.height
  })
    and (every char: Char {
      packed.entries.has(char) == (fitted.has(char) or usage.has(char))
    })
    and (every char, entry in packed.entries {
      packing.is_right(entry, char, packed.slots, fitted)
    })
    and packing.holds_own(packed.slots, packed.replacement_slot, packed.replacement, fitted)
    and (every slot, held in packed.slots.pictures {
      export.draws(made.glyph_file, slot, cell, held)
    })
    and (every char: Char { made.slot_for(Int(char)) == packed.slot_of(char) })
    and every char, entry in packed.entries {
      if entry.stand_in is some(stand_in) {
        report.tells_stand_in(made.report_file, char, stand_in, packed, fitted, usage)
      } else {
        not fitted.has(char) or report.tells_clipping(made.report_file, char, fitted[char])
      }
    }
}

proof fn held_picture_is_printed(
  made: Conversion,
  char: Char,
  shown: Char,
  usage: Usage,
  cell: Cell,
) {
  require is_consistent(made, usage, cell)
  require packing.holds_own(made.packed.slots, made.packed.slot_of(char), shown, made.fitted)
  claim made.prints_as(Int(char), shown, cell)

  prove made.packed.entries.has(shown) and made.packed.entries[shown].stand_in is none
}

proof fn char_is_accounted_for(made: Conversion, char: Char, usage: Usage, cell: Cell) {
  require is_consistent(made, usage, cell)
  claim made.accounts_for(char, usage, cell)

  if made.packed.entries.get(char) is some(entry) {
    held_picture_is_printed(made, char, entry.stand_in else char, usage, cell)
  } else {
    // With no entry, the search of lookup.bin fails and gives the replacement's slot.
    held_picture_is_printed(made, char, made.packed.replacement, usage, cell)
  }
}

proof fn char_is_shown_unless_full(made: Conversion, char: Char, request: Request, cell: Cell) {
  require made.fitted.has(char), made.accounts_for(char, request.usage, cell)
  require packing.is_awarded_by_usage(made.packed, made.fitted, request)
  claim made.packed.slots.is_full() or made.prints_as(Int(char), char, cell)
}

proof fn joins_are_touched(made: Conversion, char: Char, usage: Usage, cell: Cell) {
  require is_consistent(made, usage, cell), made.fitted.has(char)
  claim made.prints_touching(char, made.fitted[char].joins, cell)

  entry = made.packed.entries[char]
  prove packing.is_right(entry, char, made.packed.slots, made.fitted)
  shown = entry.stand_in else char
  held_picture_is_printed(made, char, shown, usage, cell)
}

proof fn code_has_filled_slot(made: Conversion, code: u32, usage: Usage, cell: Cell) {
  require is_consistent(made, usage, cell)
  require Char.of(code) is not none or made.slot_for(code) == made.packed.replacement_slot
  claim made.packed.slots.pictures.get(made.slot_for(code)) is some(some(_))

  if Char.of(code) is some(char) { prove made.slot_for(Int(char)) == made.packed.slot_of(char) }
}
