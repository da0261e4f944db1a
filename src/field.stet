// One field of a fixed-width record: its columns, and how a value is padded to fill them.

pub type Alignment = left | right

// The field takes the bytes from `start` up to but not including `end`, counted from 0.
pub data Field { name: Text, start: Size, end: Size, alignment: Alignment, pad: u8 }
  where start < end and 32 <= pad <= 126

// Why a value can't go in a field. It leaves the value out, since that may be a keypad code.
pub type Misfit = unprintable | too_wide(size: Size, width: Size)

Misfit is Shown {
  fn text(self) -> Text {
    match self {
      :unprintable => "has a character that isn't printable ASCII"
      :too_wide(size, width) => "has {size} characters, but its field has room for {width}"
    }
  }
}

pub fn Field.width(self) -> Size { @end - @start }

pub fn Field.overlaps(self, other: Field) -> Bool { @start < other.end and other.start < @end }

pub spec fn is_printable(bytes: [u8]) -> Bool {
  every byte in bytes { 32 <= byte <= 126 }
}

pub spec fn Field.can_hold(self, value: [u8]) -> Bool {
  value.size <= @end - @start and is_printable(value)
}

// The whole value at one side, and padding in the rest of the field.
pub spec fn Field.cell_for(self, value: [u8]) -> [u8] {
  padding = repeated_byte(@pad, max(@end - @start - value.size, 0))
  match @alignment {
    :left => value + padding
    :right => padding + value
  }
}

pub spec fn Field.is_cell_for(self, cell: [u8], value: [u8]) -> Bool {
  value.size <= @end - @start and cell == @cell_for(value)
}

// The code's own test, which is kept apart from the claims' `is_printable`.
pub fn is_printable_ascii(bytes: [u8]) -> Bool {
  claim result == is_printable(bytes)

  bytes.all(byte => byte is ' '..='~')
}

pub fn Field.padded(self, value: [u8]) -> List<u8> {
  claim succeeds == @can_hold(value)
  claim if succeeds {
    result.size == @width() and @is_cell_for(result, value) and is_printable(result)
  }

  if not is_printable_ascii(value) { fail Misfit.unprintable }
  if value.size > @width() { fail Misfit.too_wide(value.size, @width()) }
  padding = List.filled(@width() - value.size, @pad)
  match @alignment {
    :left => value + padding
    :right => padding + value
  }
}

pub fn Field.cell_in(self, record: [u8]) -> [u8] {
  require @end <= record.size

  record[@start..@end]
}

pub fn Field.write(self, edit record: List<u8>, cell: [u8]) {
  require @end <= record.size and cell.size == @width()
  claim record.size == (old record).size and record[@start..@end] == cell
  claim every at in 0..record.size { @start <= at < @end or record[at] == (old record)[at] }

  record[@start..@end].copy_from(cell)
}
