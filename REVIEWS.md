# Reviews

## 2027-01-06, at 070d017
One bug was found, and the program wasn't changed. The layout below is example/layout.txt, or
example/units/layout.txt where there are statuses.

### Bug: four or more ditto marks can hide a row, with exit 0
Two ditto marks (`"`) stop the run, but dittoing an address over three unused columns doesn't. Call
this roster DITTO:

    tenant,code,unit,name,street,city,zip
    101,111111,A1,Ada,1 Elm St,Troy,12180
    102,222222,A2,Ben,",","
    103,333333,A3,Cy,",","

Call it PLAIN with the address written out in every row. Each line has seven cells as it's typed.

The right answer is to stop with exit 1 and write nothing, as for two marks, or else to read all
three tenants. SPEC.md asks for exactly the new roster, for no code that belongs to two tenants, and
for a stop on a duplicated code. DITTO is valid CSV, and README.md's test goes only up to three
quotes, but no owner would want any of these. Each exits with 0 and gives no warning:

| OLD | NEW | What the program did |
|-|-|-|
| DITTO | PLAIN, with 103 replaced by tenant 104, who gets code 333333 | It wrote only `A 00104 333333 ...`. 103 is never removed, so **two tenants have one code**. |
| PLAIN | DITTO | It wrote `D 00103 333333 ...`, which **locks out** a tenant who stays. |
| PLAIN's first tenant | DITTO, with 111111 as 103's code | It added 102, and missed the duplicated code. |

- If the dittoed columns are `city,name,zip`, 102 is sent with the name `103,333333,A3,`, which has
  another tenant's code in it.
- With statuses, the rows `101,111111,A2,current,",","` and `101,111111,A3,overdue,",","` leave 101
  unsuspended.
- Four marks are enough: end 103's row in DITTO with `Cy,2 Oak St,",12180`.

### For the owner to decide
Each of these was tried, and could hurt a user. The first three weren't in README.md.
1. **A layout that's cut short can still be valid.** Cut off after `units unit`, it has no statuses,
   so overdue tenants keep getting in and an overdue newcomer is added. Cut off in a field's last
   word, at `left s`, it sends `Cleo Marshssssssssss`. Both exit with 0. Should a layout need a last
   line break, as a roster does, or a closing line?
2. **`--first` can lock out the tenant whom it names.** If 500 tenants pass their codes around a
   circle, and the named one is first in NEW, they're removed in record 1 and get their code in
   record 501. Removing the holder of that code instead would let them in at record 2, in a file of
   the same length. NOTES.md chooses this, and the summary gives the record. It belongs with the
   open question there.
3. **Two ditto marks still hide a row if the first row is short.** Under the header
   `tenant,code,unit,name,note,phone`, the rows `101,111111,A1,Ada,"` and `102,222222,A2,Ben,",555`
   remove 102, with exit 0.
4. **Lost rows.** Losing a tenant's overdue row restores them. A yard of two is emptied by a NEW
   with only its header. A tenant who's lost from OLD is never removed, and their code can be given
   out again. One who's denied in both rosters gets no remove, even if the controller holds them.
5. **Padding changes codes.** 481516 with a lost digit is sent as 048151. A change from 012345 to
   12345 gets no record. With `keys 123456789`, 1234 is sent as 001234, though there's no 0 key.
6. **A blank unit is the lowest,** so a second row with no unit blanks the tenant's unit.
7. **A real address can be refused.** `"1 Elm St, Bldg 2, Apt 4` and `Troy, NY, 12180"`, as two lines
   of the third of five columns, look like joined rows. The run stops, and says what to do.
8. **A new update file can be read by other users** (mode 644 here), and has codes in it.

### Also tried, with no bug
- 6,000 random layouts and pairs of rosters, with units, statuses, quoting, BOMs and older
  encodings, played on a separate model of the controller, with and without `--first`.
- 25,000 rosters with one to six ditto marks. No row was lost with three or fewer.
- Odd, abbreviated and repeated options, and each example layout cut off at every byte.
- `--out` as a link to an input, a folder, a pipe and a device, inputs from pipes, the output as an
  input, a closed or full standard error, and eight runs at once.
- 99,999 tenants in a circle, leaving, suspended, duplicated or with a stray quote in every row, and
  a roster of 16,000 columns. Each took under a second.
