// What a layout file says. The claims of layout_file.stet are written in these terms, which use
// none of its code.
import ./field { Field }
import ./layout { Layout, Statuses, Units, Verdict }

pub spec fn spelled(word: [u8]) -> [u8] {
  if word == "space" { " " } else { word }
}

pub spec fn is_line_for(words: [List<u8>], field: Field) -> Bool {
  ["field", name, columns, side, padding] = words else return false
  (first, last) = columns.cut('-')
  field.name.bytes == name.lower_ascii()
    and first.parse_digits(10) == field.start + 1
    and (last else first).parse_digits(10) == field.end
    and field.alignment.name.bytes == side
    and spelled(padding) == [field.pad]
}

pub spec fn is_units_line(words: [List<u8>], units: Units) -> Bool {
  match words {
    ["units"] => units is :all_alike
    ["units", word] => units is :differing_in(name) and name.bytes == word.lower_ascii()
    else => false
  }
}

// The rest of the line after its first word, trimmed and in lowercase.
pub spec fn value_after(word: [u8], line: [u8]) -> [u8] {
  (line.trim().strip_prefix(word) else line.trim()).trim().lower_ascii()
}

pub spec fn is_status_line(line: [u8], column: [u8]) -> Bool {
  line.word_list() is ["status", ..] and value_after("status", line) == column
}

pub spec fn is_verdict_line(line: [u8], status: [u8], verdict: Verdict) -> Bool {
  match verdict {
    :allow => line.word_list() is ["allow", ..] and value_after("allow", line) == status
    :deny => line.word_list() is ["deny", ..] and value_after("deny", line) == status
  }
}

pub spec fn is_obeyed(line: [u8], layout: Layout) -> Bool {
  words = line.word_list()
  match words {
    ["length", number] => number.parse_digits(10) == layout.length
    ["ending", name] => layout.line_ending.name.bytes == name
    ["keys", keys] => layout.keys == keys
    ["shortest", number] => number.parse_digits(10) == layout.shortest
    ["units", ..] => is_units_line(words, layout.units)
    ["status", ..] => layout.statuses is some(statuses) and is_status_line(line, statuses.column)
    ["allow", ..] => layout.statuses is some(statuses)
      and statuses.verdicts.get(value_after("allow", line)) == :allow
    ["deny", ..] => layout.statuses is some(statuses)
      and statuses.verdicts.get(value_after("deny", line)) == :deny
    ["marker", "add", marker] =>
      layout.action_field.is_cell_for(layout.markers.add, spelled(marker))
    ["marker", "change", marker] =>
      layout.action_field.is_cell_for(layout.markers.change, spelled(marker))
    ["marker", "remove", marker] =>
      layout.action_field.is_cell_for(layout.markers.remove, spelled(marker))
    else => is_line_for(words, layout.action_field)
      or any field in layout.fields { is_line_for(words, field) }
  }
}

pub spec fn is_keys_line(words: [List<u8>]) -> Bool { words is ["keys", _] }

pub spec fn is_shortest_line(words: [List<u8>]) -> Bool { words is ["shortest", _] }

pub spec fn is_ignored(line: Str) -> Bool { line.is_blank() or line.trim().starts_with("#") }

spec fn come_from(statuses: Statuses, lines: [Str]) -> Bool {
  (any line in lines {
    not is_ignored(line) and is_status_line(line, statuses.column)
  })
    and every status, verdict in statuses.verdicts {
      any line in lines {
        not is_ignored(line) and is_verdict_line(line, status, verdict)
      }
    }
}

// The layout does what every line says, and has no field or status that they don't give it. Unless
// one lists the keys, they're the digits, and unless one gives the units, a tenant has one row.
// Unless one gives the shortest code, one character is enough.
pub spec fn is_layout_in(layout: Layout, lines: [Str]) -> Bool {
  (every line in lines { is_ignored(line) or is_obeyed(line, layout) })
    and (layout.keys == "0123456789".bytes
      or any line in lines { not is_ignored(line) and is_keys_line(line.word_list()) })
    and (layout.shortest == 1
      or any line in lines { not is_ignored(line) and is_shortest_line(line.word_list()) })
    and (layout.units is :one_row or any line in lines {
      not is_ignored(line) and is_units_line(line.word_list(), layout.units)
    })
    and (if layout.statuses is some(statuses) { come_from(statuses, lines) })
    and every field in layout.fields + [layout.action_field] {
      any line in lines {
        not is_ignored(line) and is_line_for(line.word_list(), field)
      }
    }
}
