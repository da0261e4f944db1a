# gate-update

Compares two tenant rosters, and writes the fixed-width records that take a gate controller from the
old one to the new one, in an order that never gives a keypad code to two tenants. If tenants swap
codes or pass them around a circle, one of them is removed, and added back as soon as the rest of
that circle has moved.

Build it with `stet release -o out/gate-update`, and try it on the example:

    $ out/gate-update example/old.csv example/new.csv example/layout.txt --out tmp/updates.txt
    gate-update: wrote 6 records (2 adds, 2 changes, 2 removes)
    gate-update: tenant 00101 is removed and added back, to break a circle of codes
    $ cat tmp/updates.txt
    D 00103 907711 B7   Cleo Marsh
    C 00104 550132 C1   Dev Patel
    A 00106 907711 B7   Fox, Finn
    D 00101 481516 A1   Ada Okafor
    C 00102 481516 A2   Ben Ruiz
    A 00101 234200 A1   Ada Okafor

It exits with 0 if the file was written, 1 for a mistake in a roster or the layout, for a missing or
wrong `--empty-old`, for unexpected leavers or for a `--first` that names no tenant, 2 for a wrong
command line, a file that can't be read or an `--out` that can't be looked up, and 3 if writing the
output fails. Only send the update file after 0. After 1 or 2, one from an earlier run is still
there, unchanged, and after 3 it may be that one or the new one.

**Send each file before its NEW is used as OLD.** The next run takes OLD to be what the controller
holds, and replaces the earlier file without a warning. If that was never sent, its removes are
lost, and two tenants can end up with one code.

## A first load
An OLD with no tenants stops the run, whatever NEW has, since that's also how one looks that has
lost its rows or its line breaks. If the controller really holds nobody, give `--empty-old`. OLD
still needs its header, and then stops the run if it has any tenant, even a suspended one. This is
judged once the layout and both rosters are valid, before the leavers and `--first`.

## Leavers
A leaver is a tenant who's in OLD and not in NEW, which is also how a lost row looks. So the run
stops, and names them, if there are more than two and they're more than a tenth of OLD's tenants.
If they really have left, run it again with `--leavers N`. It then goes through if there are exactly
N leavers, and otherwise stops, however few there are. Being suspended isn't leaving, but a
suspended tenant who's missing from NEW is a leaver. The rule counts tenants, and never rows.

## Putting a tenant first
If someone is waiting at the gate, name them with `--first ID`. The ID is trimmed and padded like a
roster's, so `103` names tenant `00103`. Their record goes first, whether it's an add, a change or a
remove, ahead even of the removes of leavers and the newly suspended. The others keep their order,
and the controller ends with the same entries as it would without the option.

    $ cd example/units
    $ ../../out/gate-update old.csv new.csv layout.txt --out ../../tmp/updates.txt --first 103
    gate-update: wrote 3 records (1 add, 1 change, 1 remove)
    gate-update: tenant 00102 is suspended
    gate-update: tenant 00103 is restored
    gate-update: tenant 00103 goes first
    $ cat ../../tmp/updates.txt
    A 00103 907700 B7
    D 00102 234200 A2
    C 00101 481516 A7

- **If somebody else still holds their new code, they can't go first,** since two tenants would have
  it. The records that free the code go first, and theirs comes straight after. If they're in a
  circle, all of it goes first, so that whoever is removed is added back as soon as usual. The last
  line is then like `tenant 00106 has to wait for their new code, and gets it in record 2`.
- If they're in either roster but get no record, the file is the same as without the option, and the
  last line is `tenant 00103 has no record`. **That doesn't mean that they can get in,** since one
  who's still suspended gets the same line.
- If they're in neither roster, or the ID can't fit its field, nothing is written, and it exits
  with 1. That's judged only once the layout, both rosters and the leavers have passed.
- A blank ID, or a second `--first`, is a wrong command line.

## Rosters
A roster is a CSV file whose first row names its columns, in any order. It needs `tenant` (an id
that stays with the tenant), `code`, and a column for each other field of the layout but `action`.
It also needs the status column, if the layout has one. Other columns are ignored.

    tenant,code,unit,name
    101,481516,A1,Ada Okafor

A row is one line. A row or a header with a line break (LF or CR LF) inside any cell stops the run,
even in an unused column, since that's how stray quotes, such as ditto marks, hide the rows between
them. So a real address of two lines has to be put on one. Rows of blank cells are still skipped.

If the layout uses the last column, a tenant's row has to end with a line break, even if that cell
is quoted or blank, since the file may have been cut short there. A header or a blank row needn't.

These rules hold for every row of NEW, even an unchanged or a suspended tenant's. A value is judged
after trimming and before padding. OLD is exempt, so that what's on the controller can be mended.
- A code may have only the keypad's keys.
- A code needs at least as many characters as the layout's `shortest` line says. Without that line,
  a footer such as `Total,3,,,` or a lookup's `0` becomes a code that anyone could guess.
- An id can't start with `#`, as `#N/A` does. So a row can't be commented out: delete it instead.

## The layout
Each line is one setting, and those from `keys` on are optional. A line that starts with `#` is a
comment. [example/layout.txt](example/layout.txt) is a whole one.

| Line | What it says |
|-|-|
| `length 40` | The columns in a record, without its ending, up to 10000. Those in no field are spaces. |
| `ending crlf` | What follows each record: `crlf`, `lf`, `cr` or `nothing`. |
| `marker add A` | What goes in the `action` field. There's one each for `add`, `change` and `remove`. |
| `field code 9-14 right 0` | A field's name, its columns (counted from 1, and `9` for just one), the side that the value is on, and the character that pads it. |
| `keys 0123456789ABCD` | All of the keypad's keys, as one word of printable ASCII. Case matters. Without this line, they're 0 to 9. |
| `shortest 4` | The fewest characters in a code in NEW, from 1 to the `code` field's width. It's allowed once. Without this line, any length passes. |
| `units unit` | A tenant may have several rows, which may differ only in this field. With `units` alone, they can't differ in any. It can't be `action`, `tenant` or `code`. |
| `status Account Status` | The column that has each row's status. It can't also be a field, and needs at least one `allow` and one `deny`. |
| `allow current` | A status that lets a tenant in. |
| `deny in lien` | A status that suspends them. None can be both allowed and denied. |

Write `space` for a padding or a marker that's a space. The fields `action`, `tenant` and `code` are
required, and fields can't overlap. The value of a `status`, an `allow` or a `deny` is the rest of
its line, trimmed. It's printable ASCII, and can't be blank.

**A field that's added to the layout isn't sent for unchanged tenants.** Both rosters are read with
the same layout, so a tenant who's the same in both gets no record.

## Zero bytes
A broken copy can leave zero bytes in place of lines. So a roster or a layout that has one anywhere,
even in a comment or an unused column, stops the run, with one message that gives the first one's
line. A file in UTF-16 has them too, and has to be saved as UTF-8.

## Several units, and suspending tenants
With a `units` line, the rows that have the same padded id are one tenant, wherever they are. Each
has to agree with the tenant's first, once they're padded, in every field but the one that's named.
The controller gets their lowest padded value of that field, in ASCII order, so sorting the export
changes no entry.

With a `status` line, a tenant is suspended if any of their rows is denied. A cell is matched once
it's trimmed, ignoring the case of A to Z, and one that's blank or in neither list stops the run.
The controller holds only those who aren't suspended, so a tenant is removed when they're suspended,
and added when they're restored. Meanwhile their rows are still checked, and their code stays
reserved. Statuses work with or without `units`.

The layout in [example/units](example/units) ends with these lines:

    units unit
    status Account Status
    allow current
    deny overdue
    deny in lien

There, 101 has given up unit A10, 102 is in lien on one of two units, and 103 has paid:

    $ cd example/units
    $ ../../out/gate-update old.csv new.csv layout.txt --out ../../tmp/updates.txt
    gate-update: wrote 3 records (1 add, 1 change, 1 remove)
    gate-update: tenant 00102 is suspended
    gate-update: tenant 00103 is restored
    $ cat ../../tmp/updates.txt
    D 00102 234200 A2
    C 00101 481516 A7
    A 00103 907700 B7

There are two limits:
- **A lost overdue row lets its tenant back in.** If NEW still has an allowed row of theirs, and no
  other that's denied, they aren't suspended. They aren't a leaver either, so nothing stops the run.
- **When you first add or change these lines, OLD must allow exactly those whom the controller
  holds.** Both rosters are read with the same layout. So a tenant who's denied in both gets no
  record, and keeps getting in if the controller still has them. For that run, give everyone whom it
  holds an allowed status in OLD, and deny or leave out the rest.

## What can't be noticed
- **A few rows lost from NEW.** While the leavers are two or fewer, or at most a tenth of OLD, those
  tenants are removed. If you know how many have left, give `--leavers` on every run.
- **Some of a tenant's rows lost from NEW.** They may be let back in, as above, or get another unit.
- **A new tenant's row lost from NEW.** They aren't added, and aren't a leaver either.
- **Some rows lost from OLD.** Such a tenant is added again if they stay, and is never removed if
  they left. The code that they hold can be given to somebody else.
- **A value that's damaged but still valid,** such as a code that has lost a digit and still has a
  line break after it.
- **A leftover that looks like a code or an id.** `shortest` counts the characters that were typed,
  so `0000` passes `shortest 4`, and so does the footer `Total,1200,,,`. An id such as `N/A` or
  `//102` is a new tenant, whose code works.
- **An OLD that has lost all its rows, if you give `--empty-old`.** Everyone in NEW is added, and
  nobody is removed. So give it only when the controller holds nobody.
- **Rows with only a CR between them, inside stray quotes.** A CR alone isn't a line break. It stops
  the run outside quotes, but inside them it's part of the cell.
- **Lines lost from the end of the layout.** If its `status`, `allow` and `deny` lines are all lost,
  nobody is suspended.

## What's proved
These hold for any input, from the bytes that are read to the bytes that are saved. They take each
file as it is, and a row is what CSV's rules make of the text. So they don't cover the damage that's
listed just above, which can still lock a tenant out or give one code to two.

**Reading**
- A roster has just the tenants of the rows below its header, apart from blank rows, each in their
  first row's place. Without `units`, there's exactly one for each row. A tenant is suspended if,
  and only if, one of their rows is denied. Each other tenant's entry has the values of their row
  with the lowest unit, and each value comes from the column of that name.
- A roster is accepted if, and only if, all of these hold:
  - It's valid CSV, with one column for each field and for any status, and every row is as long as
    the header. No cell of the header or of a tenant's row has a line break.
  - Every value is printable and fits its field, no tenant or code is blank, and every status is in
    a list. In NEW, no id starts with `#`, and each code has only the keypad's keys, and at least
    `shortest` of them.
  - No code is in the rows of two tenants, suspended or not.
  - A tenant has a second row only with `units`, and it agrees with their first.
  - If the last column is used, the last tenant's row ends with a line break.
  - It passes the check for a second header, which NOTES.md describes. How much that catches is only
    tested.
- If a roster with a good header is refused, there's one mistake for each bad row that was read, and
  none for a good one. Printing them is only tested.
- The layout has the length, the ending, the markers and the fields that its file's lines give, and
  no other field. Its fields don't overlap, and its markers differ. Its length is at most 10000, and
  its keys are those of the `keys` line, or else the digits. Its units, its status column and what
  it allows and denies are just what its lines say. So is `shortest`, which is 1 without its line.

**The order of the records**
- After every record, no code belongs to two tenants, and after the last the controller holds
  exactly NEW's tenants who aren't suspended. Working out that order always ends.
- No record adds or changes a tenant who has a denied row in NEW, and after the last the controller
  holds none of them.
- No record adds a tenant who's there, changes or removes one who isn't, or touches one whose entry
  is already right.
- Without `--first`, a tenant who stays and isn't suspended is removed only once nothing but circles
  of codes is left to update.
- `--first` changes only the order of the records. It moves the named tenant's to the front, along
  with those of whoever holds their new code, whoever holds that one's, and so on. The moved records
  keep their order, and so do the rest. So the named tenant goes first if nobody else holds their
  new code. In a circle, they may still be the one who's removed to break it.

**Writing**
- The file is those records, in that order, with each marker and each whole, padded value in its
  own columns, and spaces in the rest. Up to its ending, a record is printable ASCII.
- The program saves at most once, and only the finished update file. That leads from the roster in
  OLD to the one in NEW, has the layout in LAYOUT, and goes to `--out`, once the system has said
  that `--out` is none of those three.
- Nothing is saved if more than two tenants and more than a tenth of OLD leave, unless `--leavers`
  gives their number. Nor is it if `--leavers` gives any other number. Suspended tenants count
  like the rest.
- Nothing is saved if a roster or the layout has a zero byte.
- Nothing is saved if OLD has no tenants, unless `--empty-old` is given. Nor is it if that's given
  and OLD has any, suspended or not.
- The tenant who's put first is the one whose id is `--first`'s, trimmed and padded. Nothing is
  saved unless they're in one of the rosters, and the ID is refused only if they aren't or it can't
  fit.
- Each add and change that's saved has a code that's made of the keypad's keys, and then padded. The
  padding needn't be a key.
- Each add and change that's saved has the values of a row of NEW whose code has at least `shortest`
  characters, and whose id doesn't start with `#`.
- With a valid command line, it exits with 0 exactly when the save succeeded, and with 1 or 2
  exactly when it didn't try to save.

The proofs assume that the controller starts with OLD's tenants who aren't suspended there, and
finds a tenant by the `tenant` field. They compare values once they're padded, so in a field that's
padded with zeros, 0123 and 123 are one code. src/controller.stet is the controller's model, and
src/roster_rules.stet and src/layout_rules.stet say what the input files mean. The proofs also rely
on the claims of Stet's own libraries, such as its CSV reader, and don't rule out a panic or running
out of memory.

## What's only tested
- Which argument is which, what `--leavers` takes as a number, that a valid layout file is accepted
  and an incomplete or malformed one isn't, the bytes that each ending stands for, and that valid
  input does lead to a saved file. That a blank status is unknown rests on this, since it takes a
  malformed line to put one in a list.
- That a blank or second `--first` is refused, and that its ID is judged after the other input. That
  no record ahead of the named tenant's could be left out, and that moving a circle locks nobody out
  for longer. Breaking their circle at another member could still let them in sooner.
- That `--empty-old` is judged after the rosters, and before the leavers.
- That sorting a roster changes no entry.
- That wherever a roster is cut off, each tenant who's read from it has their whole values.
- That the check for a second header catches two rosters in one file, and that an older encoding
  can't make a field match the wrong column.
- The messages and the summary: their words, their line numbers, the leavers that they name and
  count, who they call suspended or restored, the line for `--first`, and that they show no code or
  status cell. So is where reading picks up after a row that isn't valid CSV, and that a missing
  last line break is still reported then. The whole command is compared with a plain model, on
  random layouts and rosters with and without units, statuses, mistakes and `--first`. That also
  checks that, without it, the removes of leavers and the newly suspended come first, in OLD's
  order.
- That no file could be shorter, that circles lock out only one tenant at a time, that leavers come
  first and circles last unless `--first` moves something, and who breaks each circle. This is tried
  on every pair of rosters with up to four tenants and four codes, and on random larger ones.
- That a crash, a power cut or a failing disk leaves the earlier update file or the whole new one,
  and that two runs at once don't mix their records.
- The built program, on chains, circles, swaps, leavers, suspensions and refused rosters of 200,000
  tenants, on chains, circles and swaps of that size with `--first`, and on one tenant with 200,000
  rows.

## What's checked at run time
Indexes, arithmetic and preconditions that the compiler couldn't prove safe. `stet check -v` lists
them.
