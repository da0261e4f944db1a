# Reviews

## 2027-01-06, at 070d017
One bug was found, and the program wasn't changed. The layout below is example/layout.txt, or
example/units/layout.txt where there are statuses.

### Bug: four or more ditto marks can hide a row, with exit 0
Two ditto marks (`"`) stop the run, but dittoing an address over three unused columns doesn't. Call
this roster DITTO:

    tenant,code,unit,name,street,city,zip
    101,111111,A1,Ada,1 Elm St,Troy,12180
    102,222222,A2,Ben,",","
    103,333333,A3,Cy,",","

Call it PLAIN with the address written out in every row. Each line has seven cells as it's typed.

The right answer is to stop with exit 1 and write nothing, as for two marks, or else to read all
three tenants. SPEC.md asks for exactly the new roster, for no code that belongs to two tenants, and
for a stop on a duplicated code. DITTO is valid CSV, and README.md's test goes only up to three
quotes, but no owner would want any of these. Each exits with 0 and gives no warning:

| OLD | NEW | What the program did |
|-|-|-|
| DITTO | PLAIN, with 103 replaced by tenant 104, who gets code 333333 | It wrote only `A 00104 333333 ...`. 103 is never removed, so **two tenants have one code**. |
| PLAIN | DITTO | It wrote `D 00103 333333 ...`, which **locks out** a tenant who stays. |
| PLAIN's first tenant | DITTO, with 111111 as 103's code | It added 102, and missed the duplicated code. |

- If the dittoed columns are `city,name,zip`, 102 is sent with the name `103,333333,A3,`, which has
  another tenant's code in it.
- With statuses, the rows `101,111111,A2,current,",","` and `101,111111,A3,overdue,",","` leave 101
  unsuspended.
- Four marks are enough: end 103's row in DITTO with `Cy,2 Oak St,",12180`.

### For the owner to decide
Each of these was tried, and could hurt a user. The first three weren't in README.md.
1. **A layout that's cut short can still be valid.** Cut off after `units unit`, it has no statuses,
   so overdue tenants keep getting in and an overdue newcomer is added. Cut off in a field's last
   word, at `left s`, it sends `Cleo Marshssssssssss`. Both exit with 0. Should a layout need a last
   line break, as a roster does, or a closing line?
2. **`--first` can lock out the tenant whom it names.** If 500 tenants pass their codes around a
   circle, and the named one is first in NEW, they're removed in record 1 and get their code in
   record 501. Removing the holder of that code instead would let them in at record 2, in a file of
   the same length. NOTES.md chooses this, and the summary gives the record. It belongs with the
   open question there.
3. **Two ditto marks still hide a row if the first row is short.** Under the header
   `tenant,code,unit,name,note,phone`, the rows `101,111111,A1,Ada,"` and `102,222222,A2,Ben,",555`
   remove 102, with exit 0.
4. **Lost rows.** Losing a tenant's overdue row restores them. A yard of two is emptied by a NEW
   with only its header. A tenant who's lost from OLD is never removed, and their code can be given
   out again. One who's denied in both rosters gets no remove, even if the controller holds them.
5. **Padding changes codes.** 481516 with a lost digit is sent as 048151. A change from 012345 to
   12345 gets no record. With `keys 123456789`, 1234 is sent as 001234, though there's no 0 key.
6. **A blank unit is the lowest,** so a second row with no unit blanks the tenant's unit.
7. **A real address can be refused.** `"1 Elm St, Bldg 2, Apt 4` and `Troy, NY, 12180"`, as two lines
   of the third of five columns, look like joined rows. The run stops, and says what to do.
8. **A new update file can be read by other users** (mode 644 here), and has codes in it.

### Also tried, with no bug
- 6,000 random layouts and pairs of rosters, with units, statuses, quoting, BOMs and older
  encodings, played on a separate model of the controller, with and without `--first`.
- 25,000 rosters with one to six ditto marks. No row was lost with three or fewer.
- Odd, abbreviated and repeated options, and each example layout cut off at every byte.
- `--out` as a link to an input, a folder, a pipe and a device, inputs from pipes, the output as an
  input, a closed or full standard error, and eight runs at once.
- 99,999 tenants in a circle, leaving, suspended, duplicated or with a stray quote in every row, and
  a roster of 16,000 columns. Each took under a second.

## 2027-01-06, second review, at 5d36b4b
No new bug was found, and the program wasn't changed. The ditto bug above is still open. The layout
below is example/layout.txt, or example/units/layout.txt where there are statuses. Call this roster
BASE, and call it NEXT with 103 replaced by tenant 104, who gets code 333333:

    tenant,code,unit,name,note
    101,111111,A1,Ada,x
    102,222222,A2,Ben,y
    103,333333,A3,Cy,z

### One more input for whoever fixes the ditto bug
Two quotes can hide rows without any ditto marks. In BASE, make 101's note `"late, call first`, with
no closing quote, and 103's `hasp is 3"`. As NEW after BASE, that removes 102 and 103. As OLD before
NEXT, 103 is never removed, so **103 and 104 have one code**. Both exit with 0, though the run stops
if the first note has no comma. It isn't counted as a new bug, since it's the third gap above with a
long row for a short one, and NOTES.md allows such a cell.

### For the owner to decide
Each of these was tried, exits with 0, and could hurt a user.
1. **A run replaces an update file that was never sent.** Monday's file removes 103, and isn't sent.
   Tuesday's run, from Monday's roster to NEXT, replaces it with just `A 00104 333333 ...`. Monday's
   remove is lost, so two tenants have one code. NOTES.md chooses to replace the file. Should the
   summary say that it did, or README.md say to send each file before the next run?
2. **An OLD that's read as having no tenants never stops the run.** If BASE's line breaks become
   spaces, as in `echo $(cat old.csv)`, it's all one valid header. Before NEXT, that adds 101 and
   102 again, and gives 104 the code that 103 still holds. Should an empty OLD need an option?
3. **Zero bytes can hide lost rows.** If a crash or a broken copy leaves BASE as zero bytes from just
   after 102's note, they're read as part of that note, and 103 is lost. As NEW, that locks 103 out,
   and as OLD before NEXT, it shares their code. Unlike other lost rows, these could be noticed.
4. **A spreadsheet's leftovers can become working codes.** The footer `Total,3,,,` adds tenant
   `Total` with code 000003. A code of `0`, which a lookup gives for an empty cell, is sent as
   000000. Both are easy to guess. Should a layout be able to give a shortest code?
5. **An id isn't checked as a code is.** If 102's id becomes `#N/A`, 102 is removed and `0#N/A` is
   added with their code. Commenting the row out as `#102`, as one would in a layout, adds `0#102`
   in the same way, so their code still opens the gate.
6. **A debtor's old code can work again.** If 101 is overdue in both rosters and gets another code,
   their old one can go to a newcomer in the same run, and 101 still knows it. NOTES.md chooses this.
7. **`has no record` doesn't say whether the tenant at the gate can get in.** One who has paid for
   only one of two units stays suspended, but `--first` gives the line that it would if they were
   already let in. The ticket asks for those words.
8. **A field that's added to the layout isn't sent** for tenants who are the same in both rosters.
   README.md warns of changing a layout only for its units and status lines.

### Also tried, with no bug
- 20,000 runs on rosters and layouts with random damage, such as stray quotes, CRs, zero bytes, BOMs,
  bad UTF-8 and repeated lines. None panicked, or showed a code or a terminal's escape in a message.
  Each file that was written with an undamaged layout was right on a separate model, which read the
  rosters with Python's CSV reader.
- The tickets' promises that nothing else changes. On those inputs, the exit code, messages and file
  were the same from the release build, the plain build and the program from before `--first`. With
  example/layout.txt, they were also the same as from before units and statuses.
- CR and mixed line endings, UTF-16, UTF-32, a `sep=` line, a last Ctrl-Z, and line numbers after
  blank lines, cells of several lines and broken rows.
- File names and options that aren't UTF-8, and `--out` as a hard link, a dangling link, a loop, a
  path through a linked folder, a name of 255 bytes and a file that hits a size limit.
- 300 runs that were sent SIGINT, SIGTERM or SIGKILL. Each left the earlier file or the whole new
  one. A killed run can leave a hidden temporary file beside it.
- Records of 10,000 columns: 20,000 tenants took a second and 900 MB. With 9,990 fields, reporting a
  bad row among 1,000 took 50 seconds, but no controller has so many. With 1,000, it took one.
