// The console's fixed table of pictures. A slot that has been filled never changes, and one
// that's reserved is never filled.
import ./picture { Picture }

// The header that's written holds a slot's number in 16 bits.
pub type SlotCount = Int where 1 <= it <= 65_536

// Both ends are included.
pub data SlotRange { first: Size, last: Size }

pub SlotRange is Shown {
  fn text(self) -> Text {
    if @first == @last { slot_name(@first) } else { "{slot_name(@first)}..{slot_name(@last)}" }
  }
}

pub SlotRange is FromText {
  misfit = "must be a slot such as 65 or 0x41, or a range such as 0..31 that doesn't run backward"

  fn read(text: Str) -> SlotRange? {
    (start, end) = text.cut_text("..")
    range = SlotRange { first: try parse_slot(start), last: try parse_slot(end else start) }
    if range.first <= range.last { range } else { none }
  }
}

// A slot's number is decimal, or hex after 0x.
pub fn parse_slot(word: Str) -> Size? {
  if word.strip_prefix("0x") is some(hex) { return Size.of(try hex.parse_digits(16)) }
  Size.of(try word.parse_digits(10))
}

pub fn slot_name(slot: Int) -> Text { "0x{slot.hex(2).upper_ascii()}" }

pub spec fn is_in_ranges(slot: Int, ranges: [SlotRange]) -> Bool {
  any range in ranges { range.first <= slot <= range.last }
}

pub type Slots {
  pub readonly pictures: List<Picture?>,
  pub readonly is_reserved: List<Bool>,  // whether each slot is left for the kernel to draw in
  homes: Map<Picture, Size>,             // the first slot that each picture was put in
  first_free: Size,                      // every slot before this one is filled or reserved
}
  claim @is_reserved.size == @pictures.size
    and every slot, held in @pictures { held is none or not @is_reserved[slot] }
  claim every picture, slot in @homes { @holds(slot, picture) }
  claim every held in @pictures {
    held is none or held is some(picture) and @homes.has(picture)
  }
  claim every slot in 0..@first_free { not @is_free(slot) }

pub spec fn Slots.holds(self, slot: Int, picture: Picture) -> Bool {
  0 <= slot < @pictures.size and @pictures[slot] == picture
}

pub spec fn Slots.has(self, picture: Picture) -> Bool {
  claim result == any slot in 0..@pictures.size { @holds(slot, picture) }

  @homes.has(picture)
}

spec fn Slots.is_free(self, slot: Int) -> Bool {
  @pictures.get(slot) is some(none) and @is_reserved.get(slot) == false
}

pub spec fn Slots.is_full(self) -> Bool {
  every slot in 0..@pictures.size { not @is_free(slot) }
}

// Whether this is the same table as `earlier`, with at most some empty slots filled.
pub spec fn Slots.extends(self, earlier: Slots) -> Bool {
  @pictures.size == earlier.pictures.size
    and @is_reserved == earlier.is_reserved
    and every slot, held in earlier.pictures { held is none or @pictures[slot] == held }
}

pub fn Slots.new(count: SlotCount, reserved: [SlotRange]) -> Slots {
  require reserved.all(range => range.last < count)
  claim result.pictures.size == count
  claim every slot in 0..count { result.is_reserved[slot] == is_in_ranges(slot, reserved) }
  claim every picture: Picture { not result.has(picture) }

  var is_reserved = List.filled(count, false)
  for range in reserved {
    for slot in range.first..=range.last { is_reserved[slot] = true }
  }

  Slots { pictures: List.filled_by(count, _ => none), is_reserved, homes: Map(), first_free: 0 }
}

// The reserved slots in order, with neighbors joined.
pub fn Slots.reserved_ranges(self) -> List<SlotRange> {
  var ranges = List<SlotRange>()
  for slot, is_reserved in @is_reserved {
    if not is_reserved { continue }
    if ranges.last() is some(range) and range.last + 1 == slot {
      ranges[ranges.size - 1].last = slot
    } else {
      ranges.push(SlotRange { first: slot, last: slot })
    }
  }

  ranges
}

pub fn Slots.find(self, picture: Picture) -> Size? {
  claim if result is some(slot) { @holds(slot, picture) } else { not @has(picture) }

  @homes.get(picture)
}

// Returns false if the slot is reserved, or holds some other picture.
pub fn Slots.pin(edit self, slot: Size, picture: Picture) -> Bool {
  require slot < @pictures.size
  claim @extends(old self) and result == @holds(slot, picture)
  claim @first_free == old @first_free and not @is_free(slot)
  claim every other: Picture {
    @has(other) == ((old self).has(other) or result and other == picture)
  }

  if @is_reserved[slot] { return false }
  if @pictures[slot] is some(held) { return held == picture }
  @pictures[slot] = picture
  if not @homes.has(picture) { @homes[picture] = slot }
  true
}

// Gives the picture the lowest slot that's neither filled nor reserved, unless it has one already.
// Returns none if it has to go without.
pub fn Slots.award(edit self, picture: Picture) -> Size? {
  claim @extends(old self)
  claim if result is some(slot) { @holds(slot, picture) }
  claim (result is none) == ((old self).is_full() and not (old self).has(picture))
  claim every other: Picture {
    @has(other) == ((old self).has(other) or other == picture and result is not none)
  }

  if @find(picture) is some(home) { return home }
  while @first_free < @pictures.size {
    slot = @first_free
    is_pinned = @pin(slot, picture)
    @first_free += 1
    if is_pinned { return slot }
  }

  none
}

expect SlotRange.read(each("31", "031", "0x1f", "31..0x1F")) == SlotRange { first: 31, last: 31 }
expect SlotRange.read("0xF8..0xFF") == SlotRange { first: 248, last: 255 }
expect SlotRange.read(each("", "0x", "1F", "0X1", "+1", "-1", " 1", "1,2", "1-2")) is none
expect SlotRange.read(each("..", "1..", "..1", "1...2", "1..=2", "1..2..3", "2..1")) is none
