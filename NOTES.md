# Notes

## Open questions
None.

## Rules that must always hold
1. After every single record, no code belongs to two tenants.
2. Applying the whole file to the old roster's tenants who aren't suspended there gives exactly the
   new roster's who aren't.
3. The controller is never told to add a tenant it has, or to change or remove one it doesn't have.
4. A tenant who stays and isn't suspended is never locked out, except to break a circle. One whose
   entry is the same in both rosters is never touched, except to suspend or restore them.
5. Every value is in its own columns, whole: nothing is cut short or spills into the next field.
6. A code that two tenants have, even if they're suspended, a value that's too wide or any other
   mistake in the input stops the run before anything is written, and the controller is never left
   half an update file.
7. No file is written with more than two leavers who are also more than a tenth of the old roster,
   unless `--leavers` gave their exact number. With any other number, none is written at all. This
   counts tenants, suspended or not, and never rows.
8. No add or change carries a code that the keypad can't type, a code that was typed with fewer
   characters than `shortest`, or an id that was typed with a leading `#`.
9. No record adds or changes a tenant who has a denied row in the new roster, and after the last the
   controller holds none of them.
10. Whoever `--first` names, a file that's written leaves the controller with the same entries as it
    would without.
11. When a file is written, each header and tenant's row was exactly one line.
12. No file is written from an old roster with no tenants, unless `--empty-old` is given. With it,
    none is written from one that has any, suspended or not.
13. No file is written if a roster or the layout has a zero byte.

## Other rules
These are the ones that neither SPEC.md nor README.md gives.

### Reading
- Spaces and tabs around a value are dropped, but nothing may come between a cell's quotes and its
  commas. NEW's three rules judge a value after that, and before it's padded.
- Values that are equal once padded are one value, wherever they're compared. So a difference that
  padding hides is no change, and the three markers have to differ once they're padded.
- Rows of blank cells are skipped, whatever their length, even if they're above the header or have
  line breaks. Neither they nor a header need a line break at the end, but a tenant's row that ends
  in a used column does, even if that cell is quoted or blank.
- A row whose tenant and code are both among the headings is a second header, and stops the run.
- The names of columns and fields ignore the case of A to Z, and so do statuses, but other values
  don't. Only unused columns may share a name.
- Markers and padding are printable ASCII. A field's name and its column's heading are UTF-8. Unused
  columns may be in any encoding that extends ASCII.
- A tenant's place in a roster is their first row's, wherever the others are. A blank can be their
  lowest unit.
- A code is reserved within one roster. One that a suspended tenant had in OLD can go to somebody
  else in NEW, once that tenant has left or has another.
- A layout gives each setting once, but may repeat an `allow` or a `deny`. A column number has to
  fit in 32 bits. The word after `keys` is taken letter by letter, even if it's `space`, and may
  repeat a key.
- The value after `status`, `allow` or `deny` is the rest of its line, trimmed, and can't be blank.
  Spaces inside it count, so `in lien` with two spaces is another status.

### The records
- A difference in any field is a change. An add or a change carries all of the tenant's new values,
  and a remove all of their old ones. Equal rosters give an empty file.
- Those who left or are newly suspended are removed first, together, in OLD's order. Then chains are
  unwound, and circles come last. The member of a circle who's first in NEW is the one who's removed
  and added back.
- `--first` moves to the front of that order the records of the named tenant, of whoever holds their
  new code, of whoever holds that one's, and so on. The moved records keep their order too.
- A new update file gets the usual permissions, so other users of the computer may be able to read
  its codes.

### The command line
- The number after `--leavers` is digits alone, with no sign, and may be of any size.
- If an option other than `--first` is repeated, its last value counts.
- An ID after `--first` is blank if it has only what trimming drops, and can't fit its field if it
  isn't printable ASCII.

### Messages
- The layout is judged first, then OLD, NEW, `--empty-old`, the leavers and the ID after `--first`.
  The run stops at the first of those that has a mistake. A NEW with only its header is valid, and
  makes everyone a leaver.
- A file with a zero byte gets one message, with the first one's line, and a bad header is reported
  alone. Otherwise every bad row is reported once, by the line that it starts on. After a row that
  isn't valid CSV, reading goes on from the next line.
- A row is reported for the first of these that applies:
  1. It isn't valid CSV.
  2. It runs over several lines.
  3. It has the wrong number of cells or a value that can't be used, or is a second header.
  4. It repeats a tenant without `units`, or differs from its tenant's first row. The message names
     the first such field in the layout file.
  5. The first row that has its code is another tenant's.
  6. Its status is unknown, it breaks NEW's rules, or it may be cut short. One message gives all of
     those that apply.
- A row is compared with the first that has its id or its code even if that one is bad, unless it
  has the wrong number of cells or isn't valid CSV.
- Leavers are named by padded id, in OLD's order.
- The summary's lines about suspended and restored tenants come together, in NEW's order, and only
  the line for `--first` follows them. A suspended newcomer has one, though they get no record.
- No message shows a code or a status cell, or an ID after `--first` that names no tenant, since
  that may be a code.
