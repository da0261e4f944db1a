# Notes

## Open questions
None.

## Rules that must always hold
1. After every single record, no code belongs to two tenants.
2. Applying the whole file to the old roster's tenants who aren't suspended there gives exactly the
   new roster's who aren't.
3. The controller is never told to add a tenant it has, or to change or remove one it doesn't have.
4. A tenant who stays and isn't suspended is never locked out, except to break a circle. One whose
   entry is the same in both rosters is never touched, except to suspend or restore them.
5. Every value is in its own columns, whole: nothing is cut short or spills into the next field.
6. A code that two tenants have, even if they're suspended, a value that's too wide or any other
   mistake in the input stops the run before anything is written, and the controller is never left
   half an update file.
7. No file is written with more than two leavers who are also more than a tenth of the old roster,
   unless `--leavers` gave their exact number. With any other number, none is written at all. This
   counts tenants, suspended or not, and never rows.
8. No add or change carries a code that the keypad can't type, a code that was typed with fewer
   characters than `shortest`, or an id that was typed with a leading `#`.
9. No record adds or changes a tenant who has a denied row in the new roster, and after the last the
   controller holds none of them.
10. Whoever `--first` names, a file that's written leaves the controller with the same entries as it
    would without. Without `--first`, no record is moved and the summary has no line about it.
11. When a file is written, each header and tenant's row was exactly one line.
12. No file is written from an old roster with no tenants, unless `--empty-old` is given. With it,
    none is written from one that has any, suspended or not.
13. No file is written if a roster or the layout has a zero byte.

## Other rules
- An add or a change carries all of the tenant's new values, and a remove all of their old ones.
- A difference in any field of the layout is a change. One that padding hides, or that's in a column
  the layout doesn't use, isn't.
- Values that are equal once padded are one value. So under zero padding, two tenants can't have
  0123 and 123 as their codes, or as their ids.
- A duplicate or a value that's too wide stops the run in the old roster, as it does in the new.
- Those who left or are newly suspended are removed first, together, in the old roster's order. Then
  chains are unwound, and circles come last. The member of a circle who's first in the new roster is
  the one who's removed and added back.
- `--first` only moves records to the front of that order: the named tenant's, those of whoever
  holds their new code, those of whoever holds that one's, and so on. The moved records keep their
  order, and so do the rest. It doesn't change who breaks a circle, even if that's the named tenant.
- A message about `--first` doesn't repeat an ID that names no tenant, since it may be a code. An ID
  that isn't printable ASCII can't fit its field, and a blank one has only what trimming drops.
- `--first` can't be repeated, even with the same ID. If another option is, its last value counts.
- A tenant's place in a roster is their first row's, and their entry has their lowest padded value
  of the field that `units` names, even if that's blank.
- A code is reserved within one roster. One that a suspended tenant had in the old roster can go to
  somebody else in the new, once that tenant has left or has another.
- The summary's lines about suspended and restored tenants come together, in the new roster's
  order, and only the line for `--first` follows them. A suspended newcomer has one, though they get
  no record.
- Equal rosters give an empty file. A roster with only its header is valid, and as the new roster it
  makes everyone a leaver.
- Leavers are found by padded id, and only once the layout and both rosters are valid. A stop names
  them by that id, in the old roster's order.
- The number after `--leavers` is digits alone, with no sign, and may be of any size.
- Spaces and tabs around a value are dropped, but nothing may come between a cell's quotes and its
  commas. Rows of blank cells are skipped, whatever their length and even above the header.
- The names of columns and fields ignore the case of A to Z, and so do statuses, but other values
  don't. Only unused columns may share a name.
- Spaces inside a status or its column's name count, so `in lien` with two spaces is another status.
  An `allow` or a `deny` may be repeated. `action` is a field, so it can't be the status column.
- A row of several lines is reported as that, whatever else is wrong with it, unless it isn't valid
  CSV.
- A row whose tenant and code are both among the headings is a second header, and stops the run.
- A row is reported for an unknown status, for an id that starts with `#`, for a code that isn't on
  the keypad or is too short, or as cut short only if it has no other mistake, isn't a duplicate and
  doesn't differ from its tenant's first row. If it has several of those faults, its one message
  gives them all.
- A row is compared with its tenant's first even if that one is bad. If it differs in several
  fields, its message names the one that's first in the layout file.
- A code belongs to the tenant of the first row that has it, and every row of another tenant that
  has it is a duplicate.
- The word after `keys` is taken letter by letter, even if it's `space`, and may repeat a key.
- A tenant and a code can't be blank, though other values can.
- Values, markers and padding are printable ASCII, so José stops the run. A field's name and its
  column's heading are UTF-8. Unused columns may be in any encoding that extends ASCII.
- The three markers have to differ once they're padded. A column number has to fit in 32 bits.
- Every bad row of the first bad roster is reported, once, by the line that it starts on. A bad
  header is reported alone. Messages never show a code or a status cell.
- A tenant or a code is a duplicate even if its first row is bad, unless that row has the wrong
  number of cells or isn't valid CSV. After a row that isn't, reading goes on from the next line.
- `--out` replaces an earlier file, but is refused if it names one of the inputs. A new file gets
  the usual permissions, so other users of the computer may be able to read its codes.
