// Decides which pictures get slots, and records which slot each character shows.
import ./glyphs { Glyph, Glyphs }
import ./lookalikes
import ./picture { Edges, Picture }
import ./required { Required }
import ./samples { Usage }
import ./slots { SlotCount, SlotRange, Slots, is_in_ranges }
import ./source { label }
import ./stand_ins { Resident, resident_lines }

pub data Request {
  slot_count: SlotCount,
  reserved: List<SlotRange> = [],  // these may overlap, but have to be in the table
  required: Required,
  usage: Usage,
  replacements: List<Char>,  // what to show when nothing is like a character, best first
}

// `stand_in` is the character whose picture is shown, if that isn't the character's own.
pub data Entry { slot: Size, stand_in: Char? = none }

pub data Packing {
  slots: Slots,
  entries: Map<Char, Entry>,  // for every character that has a glyph or is in the samples
  replacement: Char,
  replacement_slot: Size,
  kept_lines: ProofOnly<List<Char>>,  // the lines that were kept back to stand in for others
}

pub spec fn Packing.slot_of(self, char: Char) -> Int {
  @entries.get(char)?.slot else @replacement_slot
}

// The characters that show their own pictures in each slot, in order of code point.
pub fn Packing.owners(self) -> List<List<Char>> {
  var owners = List.filled(@slots.pictures.size, List<Char>())
  for char in @entries.keys().sorted() {
    if @entries[char] is Entry { slot, stand_in: none } { owners[slot].push(char) }
  }

  owners
}

pub type Refusal =
  | not_drawn(Char)
  | outside_table(Char, Size)
  | slot_reserved(Char, Size)
  | slot_taken(Char, Size)
  | no_replacement(List<Char>)
  | no_room_for_line(Char)

pub fn Refusal.message(self) -> Text {
  match self {
    :not_drawn(char) => "{label(char)} is required, but the font can't draw or compose it"
    :outside_table(char, slot) => "{label(char)} is required in slot {slot}, which is past the last"
    :slot_reserved(char, slot) => "{label(char)} is required in slot {slot}, which is reserved"
    :slot_taken(char, slot) => {
      "{label(char)} is required in slot {slot}, but so is a character with other pixels"
    }
    :no_replacement(chars) => {
      names = chars.map(char => label(char)).join(" or ")
      "the font lacks the replacement character ({names}), or no slot is left for it; "
        + "name another with --replacement"
    }
    :no_room_for_line(char) => {
      "no slot is left for {label(char)}, or for a line that touches the same edges of the cell"
    }
  }
}

pub spec fn holds_own(slots: Slots, slot: Int, char: Char, glyphs: Glyphs) -> Bool {
  glyphs.get(char) is some(glyph) and slots.holds(slot, glyph.picture)
}

// Whether the entry's slot holds the picture that the entry says it does.
spec fn is_truthful(entry: Entry, char: Char, slots: Slots, glyphs: Glyphs) -> Bool {
  holds_own(slots, entry.slot, entry.stand_in else char, glyphs)
}

// Whether the character's own picture is anywhere in the table.
pub spec fn is_resident(char: Char, slots: Slots, glyphs: Glyphs) -> Bool {
  glyphs.get(char) is some(glyph) and slots.has(glyph.picture)
}

// Whether the entry's slot holds a picture that touches all these edges.
spec fn touches(entry: Entry, edges: Edges, slots: Slots) -> Bool {
  slots.pictures.get(entry.slot) is some(some(shown)) and shown.edges().includes(edges)
}

// Whether the entry is truthful, has a stand-in just when the character's own picture isn't in the
// table, and keeps the character's edges.
pub spec fn is_right(entry: Entry, char: Char, slots: Slots, glyphs: Glyphs) -> Bool {
  opaque
  is_truthful(entry, char, slots, glyphs)
    and (entry.stand_in is none) == is_resident(char, slots, glyphs)
    and (not glyphs.has(char) or touches(entry, glyphs[char].joins, slots))
}

// How often the samples call for a picture, by all the characters that have it.
pub spec fn demand_for(picture: Picture, glyphs: Glyphs, usage: Usage) -> Int {
  usage.entry_list().sum(used => if wants(used.key, picture, glyphs) { used.value } else { 0 })
}

spec fn wants(char: Char, picture: Picture, glyphs: Glyphs) -> Bool {
  best_drawn(char, glyphs) is some(wanted)
    and glyphs.get(wanted) is some(glyph)
    and glyph.picture == picture
}

spec fn is_picture_of(char: Char, picture: Picture, glyphs: Glyphs) -> Bool {
  glyphs.get(char) is some(glyph) and glyph.picture == picture
}

spec fn is_required(picture: Picture, required: Required, glyphs: Glyphs) -> Bool {
  any char, _ in required { is_picture_of(char, picture, glyphs) }
}

// Whether the picture would have a slot even if no sample printed it.
spec fn is_kept_back(
  picture: Picture,
  packing: Packing,
  required: Required,
  glyphs: Glyphs,
) -> Bool {
  is_required(picture, required, glyphs)
    or is_picture_of(packing.replacement, picture, glyphs)
    or any char in packing.kept_lines { is_picture_of(char, picture, glyphs) }
}

// Whether each of these lines touches an edge, and none could be shown by one before it.
spec fn are_needed(lines: [Char], glyphs: Glyphs) -> Bool {
  (every char in lines { glyphs.has(char) and glyphs[char].joins != Edges {} })
    and every later in 0..lines.size {
      every earlier in 0..later {
        not glyphs[lines[earlier]].picture.edges().includes(glyphs[lines[later]].joins)
      }
    }
}

// Whether no picture that went without a slot is in more demand than this one.
spec fn is_deserving(picture: Picture, slots: Slots, glyphs: Glyphs, usage: Usage) -> Bool {
  every _, loser in glyphs {
    slots.has(loser.picture)
      or demand_for(picture, glyphs, usage) >= demand_for(loser.picture, glyphs, usage)
  }
}

// Whether no glyph goes without while a slot that isn't reserved is empty, or holds a picture
// that's in less demand and isn't kept back.
pub spec fn is_awarded_by_usage(packing: Packing, glyphs: Glyphs, request: Request) -> Bool {
  opaque
  slots = packing.slots
  (slots.is_full() or every _, glyph in glyphs { slots.has(glyph.picture) })
    and are_needed(packing.kept_lines, glyphs)
    and every picture: Picture {
      not slots.has(picture)
        or is_kept_back(picture, packing, request.required, glyphs)
        or is_deserving(picture, slots, glyphs, request.usage)
    }
}

pub fn pack(glyphs: Glyphs, request: Request) -> Packing {
  claim if succeeds { result.slots.pictures.size == request.slot_count }
  claim if succeeds {
    every slot, is_reserved in result.slots.is_reserved {
      is_reserved == is_in_ranges(slot, request.reserved)
    }
  }

  claim if succeeds {
    every char, slot in request.required { result.entries.get(char) == Entry { slot } }
  }

  claim if succeeds {
    every char, entry in result.entries { is_right(entry, char, result.slots, glyphs) }
  }

  claim if succeeds {
    every char: Char {
      result.entries.has(char) == (glyphs.has(char) or request.usage.has(char))
    }
  }

  // A code point with no entry is shown by this slot, so it has to be in the table too.
  claim if succeeds {
    request.replacements.has(result.replacement)
      and holds_own(result.slots, result.replacement_slot, result.replacement, glyphs)
  }

  claim if succeeds { is_awarded_by_usage(result, glyphs, request) }

  var slots = Slots(request.slot_count, request.reserved)
  pin_required(edit slots, request.required, glyphs)
  kept_lines = keep_back_lines(edit slots, glyphs, request.usage)
  replacement = keep_back_replacement(edit slots, request.replacements, glyphs)
  award_by_demand(edit slots, glyphs, request.usage)

  entries = all_entries(slots, glyphs, request, replacement.char)
  Packing {
    slots,
    entries,
    replacement: replacement.char,
    replacement_slot: replacement.slot,
    kept_lines,
  }
}

fn all_entries(
  slots: Slots,
  glyphs: Glyphs,
  request: Request,
  replacement: Char,
) -> Map<Char, Entry> {
  proved require every char, slot in request.required { holds_own(slots, slot, char, glyphs) }
  claim if succeeds {
    every char, slot in request.required { result.get(char) == Entry { slot } }
  }

  claim if succeeds {
    every char, entry in result { is_right(entry, char, slots, glyphs) }
  }

  claim if succeeds {
    every char: Char {
      result.has(char) == (glyphs.has(char) or request.usage.has(char))
    }
  }

  lines = resident_lines(slots, glyphs)
  var entries = Map<Char, Entry>()
  for char, _ in request.usage {
    invariant every done, entry in entries { is_right(entry, done, slots, glyphs) }
    invariant every other: Char {
      entries.has(other)
        == (request.usage.has(other) and not glyphs.has(other) and not _rest.has(other))
    }

    if not glyphs.has(char) {
      entries[char] = entry_for(char, slots, glyphs, lines, replacement)
    }
  }

  for char, _ in glyphs {
    invariant every other: Char {
      entries.has(other)
        == if glyphs.has(other) { not _rest.has(other) } else { request.usage.has(other) }
    }

    entries[char] = entry_for(char, slots, glyphs, lines, replacement)
  }

  // Required characters that look alike may be in several slots, and each keeps its own.
  for char, slot in request.required {
    invariant every done, entry in entries { is_right(entry, done, slots, glyphs) }

    entries[char] = Entry { slot }
  }

  entries
}

fn pin_required(edit slots: Slots, required: Required, glyphs: Glyphs) {
  claim slots.extends(old slots)
  claim if succeeds {
    every char, slot in required { holds_own(slots, slot, char, glyphs) }
  }

  claim if succeeds {
    every picture: Picture {
      not slots.has(picture) or (old slots).has(picture) or is_required(picture, required, glyphs)
    }
  }

  for char, slot in required {
    glyph = glyphs.get(char) else fail Refusal.not_drawn(char)
    if slot >= slots.pictures.size { fail Refusal.outside_table(char, slot) }
    if slots.is_reserved[slot] { fail Refusal.slot_reserved(char, slot) }
    if not slots.pin(slot, glyph.picture) { fail Refusal.slot_taken(char, slot) }
  }
}

// Which line is kept back first. The fields count in this order, and less is better.
data KeepingRank {
  minus_edges: Int,  // the most edges come first, so that one cross usually serves every line
  is_not_stroke: Bool,
  minus_uses: Int,
  font_place: Int,
  char: Char,
}

KeepingRank is Ordered

// Makes sure that each line-drawing character has a stand-in that touches all of its edges.
fn keep_back_lines(edit slots: Slots, glyphs: Glyphs, usage: Usage) -> ProofOnly<List<Char>> {
  claim slots.extends(old slots) and are_needed(result, glyphs)
  claim every picture: Picture {
    not slots.has(picture)
      or (old slots).has(picture)
      or any char in result { is_picture_of(char, picture, glyphs) }
  }

  ranks = glyphs.filter_map((char, glyph) => {
    kind = try glyph.line_kind()
    KeepingRank {
      minus_edges: -glyph.joins.count(),
      is_not_stroke: kind is not :stroke,
      minus_uses: -(usage.get(char) else 0),
      font_place: glyph.origin.place(),
      char,
    }
  })

  var offered = resident_lines(slots, glyphs).map(char => glyphs[char].picture.edges())
  spec var kept = List<Char>()
  for KeepingRank { char, .. } in ranks.sorted() {
    invariant are_needed(kept, glyphs)
    invariant every line in kept { offered.has(glyphs[line].picture.edges()) }
    invariant every picture: Picture {
      not slots.has(picture)
        or (old slots).has(picture)
        or any line in kept { is_picture_of(line, picture, glyphs) }
    }

    glyph = glyphs[char]
    if glyph.joins.count() == 0 or offered.any(edges => edges.includes(glyph.joins)) { continue }
    if slots.award(glyph.picture) is not none {
      offered.push(glyph.picture.edges())
      spec kept = kept + [char]
    }
  }

  proof_only(kept)
}

fn keep_back_replacement(edit slots: Slots, choices: [Char], glyphs: Glyphs) -> Resident {
  claim slots.extends(old slots)
  claim if succeeds {
    choices.has(result.char) and holds_own(slots, result.slot, result.char, glyphs)
  }

  claim if succeeds {
    every picture: Picture {
      not slots.has(picture)
        or (old slots).has(picture)
        or is_picture_of(result.char, picture, glyphs)
    }
  }

  for char in choices {
    glyph = glyphs.get(char) else continue
    if slots.award(glyph.picture) is some(slot) { return Resident { char, slot } }
  }

  fail Refusal.no_replacement(copy choices)
}

fn award_by_demand(edit slots: Slots, glyphs: Glyphs, usage: Usage) {
  claim slots.extends(old slots)
  claim slots.is_full() or every _, glyph in glyphs { slots.has(glyph.picture) }
  claim every picture: Picture {
    not slots.has(picture)
      or (old slots).has(picture)
      or is_deserving(picture, slots, glyphs, usage)
  }

  order = by_demand(glyphs, usage)
  for at, char in order {
    invariant slots.is_full() or every done in 0..at { slots.has(glyphs[order[done]].picture) }

    _ = slots.award(glyphs[char].picture)
  }
}

// The character itself, or if the font lacks it, the best lookalike that the font has.
fn best_drawn(char: Char, glyphs: Glyphs) -> Char? {
  claim if glyphs.has(char) { result == char }
  claim if result is some(found) { glyphs.has(found) }

  if glyphs.has(char) { return char }
  lookalikes.of(char).first_where(each => glyphs.has(each))
}

// Adds up the uses of all the characters that want each picture.
fn pooled_uses(glyphs: Glyphs, usage: Usage) -> Map<Picture, Int> {
  claim every picture: Picture {
    (result.get(picture) else 0) == demand_for(picture, glyphs, usage)
  }

  var demand = Map<Picture, Int>()
  for char, count in usage {
    wanted = best_drawn(char, glyphs) else continue
    demand.get_or_insert(glyphs[wanted].picture, 0) += count
  }

  demand
}

// Which character is awarded a slot first. The fields count in this order, and less is better.
data DemandRank {
  minus_uses: Int,  // of its picture
  font_place: Int,
  is_clipped_or_unprintable: Bool,
  is_whole_and_composed: Bool,  // it can fall back on its letter
  char: Char,
}

DemandRank is Ordered

fn DemandRank.new(char: Char, glyph: Glyph, uses: Int) -> DemandRank {
  is_clipped_or_unprintable =
    glyph.clipped_count() > 0 or not (char == ' ' or source.is_visible(char))
  DemandRank {
    minus_uses: -uses,
    font_place: glyph.origin.place(),
    is_clipped_or_unprintable,
    is_whole_and_composed: not is_clipped_or_unprintable and glyph.is_composed(),
    char,
  }
}

// Lists the characters in the order that they're awarded slots.
fn by_demand(glyphs: Glyphs, usage: Usage) -> List<Char> {
  claim every char in result { glyphs.has(char) }
  claim every char, _ in glyphs { result.has(char) }
  claim every later in 0..result.size {
    every earlier in 0..later {
      demand_for(glyphs[result[earlier]].picture, glyphs, usage)
        >= demand_for(glyphs[result[later]].picture, glyphs, usage)
    }
  }

  demand = pooled_uses(glyphs, usage)
  ranks = glyphs.map((char, glyph) => DemandRank(char, glyph, demand.get(glyph.picture) else 0))
  ranks.sorted().map(rank => rank.char)
}

// Shows the character's own picture if it can, or else a stand-in.
fn entry_for(char: Char, slots: Slots, glyphs: Glyphs, lines: [Char], replacement: Char) -> Entry {
  claim if succeeds { is_truthful(result, char, slots, glyphs) }
  claim if succeeds {
    (result.stand_in is none) == is_resident(char, slots, glyphs)
  }

  claim if succeeds and glyphs.has(char) { touches(result, glyphs[char].joins, slots) }

  if glyphs.get(char) is some(own) and slots.find(own.picture) is some(slot) {
    return Entry { slot }
  }

  stand_in = stand_ins.choose(char, slots, glyphs, lines, replacement)
    else fail Refusal.no_room_for_line(char)
  Entry { slot: stand_in.slot, stand_in: stand_in.char }
}
