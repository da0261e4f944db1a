# gate-update

The gate of a self-storage yard opens for tenants who type their own code, and its controller takes
changes as a file of fixed-width records. This command writes that file for the yard's manager. It
compares the old roster of tenants with the new one, and orders the records so that no code ever
belongs to two tenants. If tenants swap codes or pass them around a circle, one of them is removed,
and is added back as soon as the others have moved.

## Running it

    gate-update OLD NEW LAYOUT --out FILE [--leavers N] [--first ID] [--empty-old]

OLD is the roster that the controller holds now, NEW is the one that it should hold, and LAYOUT
describes its records. Run this page's examples in order, from the top of the project.

    $ stet release -o out/gate-update
    $ mkdir -p tmp
    $ out/gate-update example/old.csv example/new.csv example/layout.txt --out tmp/updates.txt
    gate-update: wrote 6 records (2 adds, 2 changes, 2 removes)
    gate-update: tenant 00101 is removed and added back, to break a circle of codes
    $ cat tmp/updates.txt
    D 00103 907711 B7   Cleo Marsh
    C 00104 550132 C1   Dev Patel
    A 00106 907711 B7   Fox, Finn
    D 00101 481516 A1   Ada Okafor
    C 00102 481516 A2   Ben Ruiz
    A 00101 234200 A1   Ada Okafor

| Exit code | What happened |
|-|-|
| 0 | The file was written. |
| 1 | A roster or the layout has a mistake, or an option's check stopped the run. |
| 2 | The command line is wrong, an input can't be read, or `--out` is an input or can't be looked up. |
| 3 | Writing the file failed. |

**Send the file to the controller only after 0.** After 1 or 2, a file from an earlier run is still
there, unchanged. After 3, it may be that one or the new one.

**Send each file before its NEW is used as OLD.** The next run replaces it without a warning. If it
was never sent, its removes are lost, and two tenants can end up with one code.

Before you rely on the command, read [what it can't notice](#what-it-cant-notice).

## Rosters
A roster is a CSV file whose first row names its columns, in any order. It needs `tenant` (an id
that stays with the tenant), `code`, and a column for each other field of the layout but `action`.
Other columns are ignored, and so are blank rows.

    tenant,code,unit,name
    101,481516,A1,Ada Okafor

Each of these stops the run:
- Two tenants have the same code, or two rows have the same id and the layout has no `units` line.
  Values are compared once they're padded, so under padding with zeros, 0123 and 123 are the same.
- A row has more or fewer cells than the header, its id or its code is blank, or a value is too wide
  for its field or isn't printable ASCII.
- A cell has a line break (LF or CR LF), even in an unused column, since that's how stray quotes,
  such as ditto marks, hide rows. So put an address of two lines on one.
- The layout uses the last column, and the last tenant's row doesn't end with a line break. The file
  may have been cut short there.
- A roster or the layout has a zero byte anywhere, as a broken copy may. A file in UTF-16 has them
  too, and has to be saved as UTF-8.

Three more rules hold for every row of NEW, even an unchanged one. OLD is exempt, so that what's on
the controller can be mended.
- A code may have only the keypad's keys.
- A code needs as many characters as the layout's `shortest` line says. **Without that line,** a
  footer such as `Total,3,,,` or a lookup's `0` becomes a code that anyone could guess.
- An id can't start with `#`, as `#N/A` does. So delete a row instead of commenting it out.

## The layout
Copy the layout from the controller's specification, with one setting on each line, as in
[example/layout.txt](example/layout.txt). A line that starts with `#` is a comment.

| Line | What it says |
|-|-|
| `length 40` | A record has 40 columns, not counting its ending. The limit is 10000, and columns in no field are spaces. |
| `ending crlf` | Each record is followed by `crlf`, `lf`, `cr` or `nothing`. |
| `marker add A` | An add has `A` in its `action` field. `change` and `remove` each need a marker too. |
| `field code 9-14 right 0` | The code takes columns 9 to 14, counted from 1. It's on the right, and is padded with `0`. Write `9` for a single column. |
| `keys 0123456789ABCD` | These are all the keypad's keys, as one word of printable ASCII in which case matters. Without this line, they're 0 to 9. |
| `shortest 4` | A code in NEW needs 4 characters. The number is from 1 to the `code` field's width. Without this line, any length passes. |

The fields `action`, `tenant` and `code` are required, and fields can't overlap. Write `space` for a
padding or a marker that's a space.

**A field that you add to the layout isn't sent for unchanged tenants.** Both rosters are read with
the same layout, so a tenant who's the same in both gets no record.

## Several units, and suspended tenants
A tenant may rent several units, and may be *suspended*, which means that they're still in the
roster but are kept out of the yard, perhaps for not paying. A layout can provide for either or
both, as the one in [example/units](example/units) does.

| Line | What it says |
|-|-|
| `units unit` | Rows with the same id are one tenant, and may differ only in this field, which can't be `action`, `tenant` or `code`. The controller gets its lowest padded value, in ASCII order. With `units` alone, they can't differ in any field. |
| `status Account Status` | Both rosters have this column, which gives each row's status. It can't also be a field, and needs at least one `allow` and one `deny`. |
| `allow current` | This status lets a tenant in. |
| `deny in lien` | This status, in any of a tenant's rows, suspends them. |

A status and its column's name are printable ASCII. No status can be both allowed and denied, and a
row whose status is blank or in neither list stops the run.

A tenant is removed from the controller when they're suspended, and added when they're restored.
Meanwhile their rows are still checked, and their code stays reserved. In the example, 101 has given
up unit A10, 102 is in lien on one of two units, and 103 has paid.

    $ dir=example/units
    $ out/gate-update $dir/old.csv $dir/new.csv $dir/layout.txt --out tmp/updates.txt
    gate-update: wrote 3 records (1 add, 1 change, 1 remove)
    gate-update: tenant 00102 is suspended
    gate-update: tenant 00103 is restored
    $ cat tmp/updates.txt
    D 00102 234200 A2
    C 00101 481516 A7
    A 00103 907700 B7

**When you first add or change these lines, OLD must allow exactly those whom the controller
holds.** A tenant who's denied in both rosters gets no record, and keeps getting in if the
controller still has them. So for that run, allow everyone whom it holds in OLD, and deny or leave
out the rest.

## The options
### A first load: `--empty-old`
An OLD with no tenants stops the run, since it may have lost its rows or its line breaks. If the
controller really holds nobody, give `--empty-old`. OLD still needs its header, and then stops the
run if it has any tenant, even a suspended one.

### When many tenants leave: `--leavers N`
A *leaver* is a tenant who's in OLD and not in NEW, which is also how a lost row looks. So the run
stops, and names them, if there are more than two and they're more than a tenth of OLD's tenants. If
they really have left, run it again with `--leavers N`. It then goes through only if there are
exactly N. Being suspended isn't leaving, but a suspended tenant who's missing from NEW is a leaver.

### When someone is waiting at the gate: `--first ID`
This puts one tenant's record first, even ahead of the removes of leavers and the newly suspended.
The other records keep their order. The ID is trimmed and padded like a roster's.

    $ out/gate-update $dir/old.csv $dir/new.csv $dir/layout.txt --out tmp/updates.txt --first 103
    gate-update: wrote 3 records (1 add, 1 change, 1 remove)
    gate-update: tenant 00102 is suspended
    gate-update: tenant 00103 is restored
    gate-update: tenant 00103 goes first
    $ cat tmp/updates.txt
    A 00103 907700 B7
    D 00102 234200 A2
    C 00101 481516 A7

- **If somebody else still holds their new code, they have to wait** for the records that free it,
  and the last line says which record is theirs. If they're in a circle, all of it goes first, and
  they may still be the one who's removed to break it.
- If they get no record, the file is as usual, and the last line is like `tenant 00103 has no
  record`. **That doesn't mean that they can get in,** since they may still be suspended.
- An ID that's in neither roster, or can't fit its field, stops the run. A blank ID, or a second
  `--first`, is a wrong command line.

## What it can't notice
Some damage leaves a valid file, and can still lock a tenant out or give one code to two.
- **NEW has lost a few tenants.** While the leavers are two or fewer, or at most a tenth of OLD,
  they're removed. If you know how many have left, give `--leavers` on every run.
- **NEW has lost some of a tenant's rows.** They may get another unit, and if the lost row was their
  only denied one, they're let back in.
- **NEW has lost a newcomer's row.** They aren't added, and aren't a leaver either.
- **OLD has lost some rows.** Such a tenant is added again if they stay, and is never removed if
  they left. The code that they hold can be given to somebody else.
- **OLD has lost all its rows, and you give `--empty-old`.** Everyone in NEW is added, and nobody is
  removed.
- **A damaged value is still valid,** as a code is that has lost a digit.
- **A leftover looks like a code or an id.** `0000` passes `shortest 4`, and so does the footer
  `Total,1200,,,`. An id such as `N/A` or `//102` is a new tenant, whose code works.
- **Stray quotes enclose rows that have only a CR between them.** A CR alone stops the run outside
  quotes, but inside them it's part of the cell.
- **The layout has lost its last lines.** If its `status`, `allow` and `deny` lines are all lost,
  nobody is suspended. If it's cut off inside the word `space`, after the `s`, that letter pads the
  field.

## What's proved
The compiler proves these for any input, from the bytes that are read to the bytes that are saved.
- After every record, no code belongs to two tenants. After the last, the controller holds exactly
  NEW's tenants who aren't suspended. No record adds or changes a suspended one.
- No record adds a tenant who's there, changes or removes one who isn't, or touches one whose entry
  is already right. Working out the order always ends.
- Without `--first`, a tenant who stays and isn't suspended is removed only once nothing but circles
  is left to update. `--first` only moves records to the front: the named tenant's, and those of
  everyone whom they have to wait for.
- A roster with no zero byte is valid if, and only if, it's CSV that keeps the rules for headers and
  rows, here and in NOTES.md. Its tenants, their values and who's suspended are just what its rows
  say. If it has a good header and is refused, one mistake is found for each bad row that was read,
  and none for a good one.
- A layout that's accepted has just the settings that its lines give, and the defaults for the rest.
  Its fields don't overlap, and its markers differ.
- Each marker and each whole, padded value is in its own columns, with spaces in the rest. Every add
  and change is from a row that keeps NEW's three rules, though its padding needn't be a key.
- Nothing is saved if an input has a zero byte, or if the rule for `--empty-old`, for leavers or for
  the ID after `--first` says to stop.
- Only the finished update file is saved, at most once, to `--out`, after the system has said that
  it isn't an input. With a valid command line, the exit code is 0 exactly when the save succeeded,
  and 1 or 2 exactly when none was tried.

The proofs assume that the controller starts with OLD's tenants who aren't suspended there, and
finds a tenant by the `tenant` field. They take each file as it is, so they don't cover the damage
that's listed above. They rely on the claims of Stet's libraries, such as its CSV reader, and don't
rule out a panic or running out of memory. Indexes, arithmetic and preconditions that aren't proved
safe are checked at run time, and `stet check -v` lists them. The controller's model is
src/controller.stet, and src/roster_rules.stet and src/layout_rules.stet say what the inputs mean.

## What's only tested
- The command line is read correctly, the checks come in the right order, and valid input does lead
  to a saved file.
- A valid layout is accepted, and a malformed one isn't, such as one that allows a blank status.
  Each ending gives the right bytes.
- The messages and the summary have the right words, lines and tenants, and show no code or status.
  Reading goes on in the right place after a row that isn't valid CSV.
- Two rosters in one file are caught, no value is read in part from a roster that's cut off, an
  older encoding can't confuse two columns, and sorting a roster changes no entry.
- No file could be shorter, the records are in the order that NOTES.md gives, and circles lock out
  one tenant at a time. `--first` moves no more than it has to, and locks nobody out for longer,
  though breaking the named tenant's circle elsewhere could let them in sooner.
- A crash, a power cut or a failing disk leaves the earlier file or the whole new one, and two runs
  at once don't mix their records.

The tests also compare the whole command with a plain model on random input, and run the built
program on 200,000 tenants. `stet prove` runs the proofs, and `stet test --scripts` runs the tests.
The tests of the whole command start in src/main.tests, and src/command has a file for each rule.
