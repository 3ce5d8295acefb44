// Decides which pictures get slots, and which slot each character shows.
import ./glyphs { Glyph, Glyphs }
import ./lookalikes
import ./picture { Picture }
import ./required { Required }
import ./samples { Usage }
import ./slots { SlotCount, Slots }
import ./source { label }

pub data Request {
  slot_count: SlotCount,
  required: Required,
  usage: Usage,
  replacements: List<Char>,  // what to show when nothing is like a character, best first
}

// `stand_in` is the character whose picture is shown, if that isn't the character's own.
pub data Entry { slot: Size, stand_in: Char? = none }

pub data Packing {
  slots: Slots,
  entries: Map<Char, Entry>,  // for every character that has a glyph or is in the samples
  replacement: Char,
  replacement_slot: Size,
}

pub type Refusal =
  | not_drawn(Char)
  | outside_table(Char, Size)
  | slot_taken(Char, Size)
  | no_replacement(List<Char>)

pub fn Refusal.message(self) -> Text {
  match self {
    :not_drawn(char) => "{label(char)} is required, but the font can't draw or compose it"
    :outside_table(char, slot) => "{label(char)} is required in slot {slot}, which is past the last"
    :slot_taken(char, slot) => {
      "{label(char)} is required in slot {slot}, but so is a character with other pixels"
    }
    :no_replacement(chars) => {
      names = chars.map(char => label(char)).join(" or ")
      "the font lacks the replacement character ({names}), or no slot is left for it; "
        + "name another with --replacement"
    }
  }
}

// Whether the entry's slot holds the picture that the entry says it does.
spec fn is_truthful(entry: Entry, char: Char, slots: Slots, glyphs: Glyphs) -> Bool {
  glyphs.get(entry.stand_in else char) is some(shown) and slots.holds(entry.slot, shown.picture)
}

pub fn pack(glyphs: Glyphs, request: Request) -> Packing {
  claim if succeeds { result.slots.pictures.size == request.slot_count }
  claim if succeeds {
    every char, slot in request.required { result.entries.get(char) == Entry { slot } }
  }

  claim if succeeds {
    every char, entry in result.entries { is_truthful(entry, char, result.slots, glyphs) }
  }

  claim if succeeds {
    every char, _ in glyphs { result.entries.has(char) }
  }

  var slots = Slots(request.slot_count)
  pin_required(edit slots, request.required, glyphs)
  replacement = reserve_replacement(edit slots, request.replacements, glyphs)
  award_by_demand(edit slots, glyphs, request.usage)

  var entries = Map<Char, Entry>()
  for char, _ in glyphs { entries[char] = entry_for(char, slots, glyphs, replacement) }
  for char, _ in request.usage {
    if not glyphs.has(char) { entries[char] = entry_for(char, slots, glyphs, replacement) }
  }

  // Required characters that look alike may be in several slots, and each keeps its own.
  for char, slot in request.required { entries[char] = Entry { slot } }
  Packing { slots, entries, replacement: replacement.char, replacement_slot: replacement.slot }
}

fn pin_required(edit slots: Slots, required: Required, glyphs: Glyphs) {
  claim slots.extends(old slots)
  claim if succeeds {
    every char, slot in required { glyphs.has(char) and slots.holds(slot, glyphs[char].picture) }
  }

  for char, slot in required {
    glyph = glyphs.get(char) else fail Refusal.not_drawn(char)
    if slot >= slots.pictures.size { fail Refusal.outside_table(char, slot) }
    if not slots.pin(slot, glyph.picture) { fail Refusal.slot_taken(char, slot) }
  }
}

// A character whose own picture is in the table.
data Resident { char: Char, slot: Size }

fn reserve_replacement(edit slots: Slots, choices: [Char], glyphs: Glyphs) -> Resident {
  claim slots.extends(old slots)
  claim if succeeds {
    is_truthful(Entry { slot: result.slot }, result.char, slots, glyphs)
  }

  for char in choices {
    glyph = glyphs.get(char) else continue
    if slots.award(glyph.picture) is some(slot) { return Resident { char, slot } }
  }

  fail Refusal.no_replacement(copy choices)
}

fn award_by_demand(edit slots: Slots, glyphs: Glyphs, usage: Usage) {
  claim slots.extends(old slots)

  for char in by_demand(glyphs, usage) { _ = slots.award(glyphs[char].picture) }
}

// Orders the characters by how often their pictures are printed, adding up all that share one.
fn by_demand(glyphs: Glyphs, usage: Usage) -> List<Char> {
  var demand = Map<Picture, Int>()
  for char, count in usage {
    // A character that the font lacks needs its best lookalike to have a slot.
    wanted = ([char] + lookalikes.of(char)).first_where(each => glyphs.has(each)) else continue
    demand.get_or_insert(glyphs[wanted].picture, 0) += count
  }

  ranks = glyphs.map((char, glyph) => {
    (-(demand.get(glyph.picture) else 0), is_last_resort(char, glyph), char)
  })

  ranks.sorted().map(rank => rank.2)
}

// Between equals, a slot is better spent on a whole, printable character.
fn is_last_resort(char: Char, glyph: Glyph) -> Bool {
  glyph.clipped_count() > 0 or not (char == ' ' or source.is_visible(char))
}

fn entry_for(char: Char, slots: Slots, glyphs: Glyphs, replacement: Resident) -> Entry {
  claim if is_truthful(Entry { slot: replacement.slot }, replacement.char, slots, glyphs) {
    is_truthful(result, char, slots, glyphs)
  }

  if glyphs.get(char) is some(glyph) and slots.find(glyph.picture) is some(slot) {
    return Entry { slot }
  }

  for similar in lookalikes.of(char) {
    glyph = glyphs.get(similar) else continue
    if slots.find(glyph.picture) is some(slot) { return Entry { slot, stand_in: similar } }
  }

  Entry { slot: replacement.slot, stand_in: replacement.char }
}
