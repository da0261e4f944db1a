// What a layout file says. The claims of layout_file.stet are written in these terms, which use
// none of its code.
import ./field { Field }
import ./layout { Layout, Units }

pub spec fn spelled(word: [u8]) -> [u8] {
  if word == "space" { " " } else { word }
}

pub spec fn is_line_for(words: [List<u8>], field: Field) -> Bool {
  ["field", name, columns, side, padding] = words else return false
  (first, last) = columns.cut('-')
  field.name.bytes == name.lower_ascii()
    and first.parse_digits(10) == field.start + 1
    and (last else first).parse_digits(10) == field.end
    and field.alignment.name.bytes == side
    and spelled(padding) == [field.pad]
}

pub spec fn is_units_line(words: [List<u8>], units: Units) -> Bool {
  match words {
    ["units"] => units is :all_alike
    ["units", word] => units is :differing_in(name) and name.bytes == word.lower_ascii()
    else => false
  }
}

pub spec fn is_obeyed(words: [List<u8>], layout: Layout) -> Bool {
  match words {
    ["length", number] => number.parse_digits(10) == layout.length
    ["ending", name] => layout.line_ending.name.bytes == name
    ["keys", keys] => layout.keys == keys
    ["units", ..] => is_units_line(words, layout.units)
    ["marker", "add", marker] =>
      layout.action_field.is_cell_for(layout.markers.add, spelled(marker))
    ["marker", "change", marker] =>
      layout.action_field.is_cell_for(layout.markers.change, spelled(marker))
    ["marker", "remove", marker] =>
      layout.action_field.is_cell_for(layout.markers.remove, spelled(marker))
    else => is_line_for(words, layout.action_field)
      or any field in layout.fields { is_line_for(words, field) }
  }
}

pub spec fn is_keys_line(words: [List<u8>]) -> Bool { words is ["keys", _] }

pub spec fn is_ignored(line: Str) -> Bool { line.is_blank() or line.trim().starts_with("#") }

// The layout does what every line says, and has no field that they don't give it. Unless one
// lists the keys, they're the digits, and unless one gives the units, a tenant has one row.
pub spec fn is_layout_in(layout: Layout, lines: [Str]) -> Bool {
  (every line in lines { is_ignored(line) or is_obeyed(line.word_list(), layout) })
    and (layout.keys == "0123456789".bytes
      or any line in lines { not is_ignored(line) and is_keys_line(line.word_list()) })
    and (layout.units is :one_row or any line in lines {
      not is_ignored(line) and is_units_line(line.word_list(), layout.units)
    })
    and every field in layout.fields + [layout.action_field] {
      any line in lines {
        not is_ignored(line) and is_line_for(line.word_list(), field)
      }
    }
}
