# gate-update

Compares two tenant rosters, and writes the fixed-width records that take a gate controller from the
old one to the new one, in an order that never gives a keypad code to two tenants. If tenants swap
codes or pass them around a circle, one of them is removed, and added back as soon as the rest of
that circle has moved.

Build it with `stet release -o out/gate-update`, and try it on the example:

    $ out/gate-update example/old.csv example/new.csv example/layout.txt --out tmp/updates.txt
    gate-update: wrote 6 records (2 adds, 2 changes, 2 removes)
    gate-update: tenant 00101 is removed and added back, to break a circle of codes
    $ cat tmp/updates.txt
    D 00103 907711 B7   Cleo Marsh
    C 00104 550132 C1   Dev Patel
    A 00106 907711 B7   Fox, Finn
    D 00101 481516 A1   Ada Okafor
    C 00102 481516 A2   Ben Ruiz
    A 00101 234200 A1   Ada Okafor

It exits with 0 if the file was written, 1 for a mistake in a roster or the layout, 2 for a wrong
command line or a file that can't be read, and 3 if the output can't be written. After 1 or 2, an
update file from an earlier run is still there, unchanged, so don't send that one.

## Rosters
A roster is a CSV file whose first row names its columns, in any order. It needs `tenant` (an id
that stays with the tenant), `code`, and a column for each other field of the layout but `action`.
Other columns are ignored.

    tenant,code,unit,name
    101,481516,A1,Ada Okafor

## The layout
Each line is one setting, and none has a default. A line that starts with `#` is a comment.
[example/layout.txt](example/layout.txt) is a whole one.

| Line | What it says |
|-|-|
| `length 40` | The columns in a record, without its ending. Those in no field are spaces. |
| `ending crlf` | What follows each record: `crlf`, `lf`, `cr` or `nothing`. |
| `marker add A` | What goes in the `action` field. There's one each for `add`, `change` and `remove`. |
| `field code 9-14 right 0` | A field's name, its columns (counted from 1, and `9` for just one), the side that the value is on, and the character that pads it. |

Write `space` for a padding or a marker that's a space. The fields `action`, `tenant` and `code` are
required, and fields can't overlap.

## What's proved
For any two rosters and any layout, once they've been read:
- After every record, no code belongs to two tenants, and after the last the controller holds
  exactly the new roster. Working out that order always ends.
- No record adds a tenant who's there, changes or removes one who isn't, or touches one whose entry
  is already right.
- A tenant who stays is removed only when everyone still to be updated needs a code that another
  staying tenant holds, which is to say that only circles are left.
- The file is those records, in that order, with each marker and each whole, padded value in its
  own columns.
- A roster is accepted only if every value fits its field, and no tenant or code appears twice.
- The program saves at most once, and only the finished update file.

These assume that the controller starts with the old roster and finds a tenant by the `tenant`
field. src/controller.stet is that model.

## What's only tested
- Reading the command line, the layout file and the CSV, passing each file on in its proper role,
  that valid input is accepted, and the messages.
- That no file could be shorter, and that only one staying tenant is locked out at a time. This is
  tried on every pair of rosters with up to four tenants and four codes, and on random larger ones.
- That a crash, a power cut or a failing disk leaves the earlier update file or the whole new one.
- The built program, on chains, circles and swaps of 200,000 tenants.

Indexes and arithmetic that the compiler couldn't prove safe are checked at run time.
