#!/usr/bin/env python3
"""Runs the built program on large rosters, and plays each update file on a pretend controller.

Each run is given all of its input, in a folder of its own, so no check depends on another.
"""
import os
import random
import subprocess
import tempfile
from pathlib import Path

TENANTS = 200_000
LAYOUT = """
length 32
ending nothing
marker add    NEW
marker change MOD
marker remove X
field code   1-8   right 0
field action 10-12 left  -
field tenant 13-20 left  space
field unit   25-32 right .
"""
RECORD_LENGTH = 32
HEADER = "unit,tenant,code\n"

STATUS_LAYOUT = LAYOUT + "units unit\nstatus state\nallow paid\ndeny late\n"
STATUS_HEADER = "unit,tenant,code,state\n"

EARLIER_FILE = "earlier"


def yard(code_for):
    """Returns a roster, which maps each tenant to their code and unit."""
    return {f"T{n}": (code_for(n), f"U{n}") for n in range(TENANTS)}


START = yard(lambda n: n)


def random_yard(rng):
    pool = range(TENANTS * 11 // 10)
    pairs = zip(rng.sample(pool, TENANTS), rng.sample(pool, TENANTS))
    return {f"T{n}": (code, f"U{rng.randrange(3)}") for n, code in pairs}


def csv_of(roster):
    return HEADER + "".join(f"{unit},{tenant},{code}\n" for tenant, (code, unit) in roster.items())


def export_of(roster, late, rng):
    """Gives each tenant two rows, far apart. One of them is denied if the tenant is in `late`."""
    rows = []
    for tenant, (code, unit) in roster.items():
        states = rng.sample(["paid", "late" if tenant in late else "paid"], 2)
        rows += [f"{unit},{tenant},{code},{states[0]}\n", f"Z{unit},{tenant},{code},{states[1]}\n"]
    rng.shuffle(rows)
    return STATUS_HEADER + "".join(rows)


def random_third(rng):
    return set(rng.sample(list(START), TENANTS // 3))


def admitted(roster, late):
    return {tenant: entry for tenant, entry in roster.items() if tenant not in late}


def run(old_csv, new_csv, layout, *options):
    """Returns the exit code, the messages, and what's left in place of an earlier update file."""
    files = {"old.csv": old_csv, "new.csv": new_csv, "layout": layout, "updates": EARLIER_FILE}
    command = [os.environ["PROGRAM"], "old.csv", "new.csv", "layout", "--out", "updates", *options]
    with tempfile.TemporaryDirectory(dir=".") as folder:
        for name, text in files.items():
            Path(folder, name).write_text(text)
        result = subprocess.run(command, cwd=folder, capture_output=True, text=True, timeout=60)
        updates = Path(folder, "updates").read_bytes().decode()
    return result.returncode, result.stderr.splitlines(), updates


def records_from(old_csv, new_csv, layout, *options):
    """Checks that the run writes a file of whole records, and returns them."""
    exit_code, messages, updates = run(old_csv, new_csv, layout, *options)
    assert exit_code == 0, messages[:5]
    assert len(updates) % RECORD_LENGTH == 0
    return [updates[at : at + RECORD_LENGTH] for at in range(0, len(updates), RECORD_LENGTH)]


def tenant_in(record):
    return record[12:20].rstrip(" ")


def play(records, old, new):
    """Checks the rules after every record. The controller has to get from `old` to `new`."""
    gate = dict(old)
    codes_in_use = {code for code, _ in gate.values()}
    for record in records:
        marker, tenant = record[9:12], tenant_in(record)
        code, unit = int(record[0:8]), record[24:32].lstrip(".")
        assert marker in ("NEW", "MOD", "X--"), record
        assert (marker == "NEW") == (tenant not in gate), record
        if marker != "NEW":
            codes_in_use.remove(gate.pop(tenant)[0])
        if marker != "X--":
            assert code not in codes_in_use, record
            codes_in_use.add(code)
            gate[tenant] = (code, unit)

    assert gate == new


def update(old, new, *options):
    """Runs on two plain rosters, plays the records, and returns them."""
    records = records_from(csv_of(old), csv_of(new), LAYOUT, *options)
    play(records, old, new)
    return records


def refusal(new_rows, layout=LAYOUT):
    """Checks that a run from START stops and leaves the earlier file. Returns its messages."""
    new_csv = HEADER + "".join(f"{row}\n" for row in new_rows)
    exit_code, (*messages, last), updates = run(csv_of(START), new_csv, layout)
    assert exit_code == 1
    assert last == "gate-update: nothing was written"
    assert updates == EARLIER_FILE
    return messages


def expect_bad_lines(new_rows, lines, layout=LAYOUT):
    assert [int(message.split(":")[2]) for message in refusal(new_rows, layout)] == list(lines)


def check_chains_and_circles():
    assert len(update(START, yard(lambda n: n + 1))) == TENANTS, "one long chain"
    assert len(update(START, yard(lambda n: (n + 1) % TENANTS))) == TENANTS + 1, "one long circle"
    assert len(update(START, yard(lambda n: n ^ 1))) == TENANTS * 3 // 2, "everyone swaps"
    rng = random.Random(1)
    update(random_yard(rng), random_yard(rng))


def check_first():
    """A tenant waits for all of their own chain or circle, and for nobody else."""
    for new, first, place in [
        (yard(lambda n: n + 1), "T0", TENANTS),
        (yard(lambda n: (n + 1) % TENANTS), "T0", TENANTS + 1),
        (yard(lambda n: n ^ 1), f"T{TENANTS - 1}", 2),
        (yard(lambda n: n + TENANTS), f"T{TENANTS - 1}", 1),
    ]:
        numbered = enumerate(update(START, new, "--first", first), start=1)
        assert max(number for number, record in numbered if tenant_in(record) == first) == place


def check_stray_quotes():
    """Reading starts again after each quote that isn't closed, which mustn't make it slow."""
    expect_bad_lines((f'"U,T{n},{n}' for n in range(TENANTS)), range(2, TENANTS + 2))
    dittoed = (f'",T{n},{n}\n",T{n},{n}' for n in range(TENANTS))
    expect_bad_lines(dittoed, range(2, 2 * TENANTS + 2, 2))


def check_duplicate_codes():
    expect_bad_lines((f"U,T{n},{n // 2}" for n in range(TENANTS)), range(3, TENANTS + 2, 2))


def check_rules_for_new():
    expect_bad_lines((f"U,T{n},#{n}" for n in range(TENANTS)), range(2, TENANTS + 2))
    expect_bad_lines((f"U,#{n},{n}" for n in range(TENANTS)), range(2, TENANTS + 2))
    numbered = (f"U,T{n},{n}" for n in range(TENANTS))
    expect_bad_lines(numbered, range(2, 100_000 + 2), LAYOUT + "shortest 6\n")


def check_zero_bytes():
    expect_bad_lines([*(f"U,T{n},{n}" for n in range(TENANTS)), "\0", "\0"], [TENANTS + 2])


def check_first_load():
    assert len(update({}, START, "--empty-old")) == TENANTS


def check_everyone_leaves():
    assert len(update(START, {}, "--leavers", str(TENANTS))) == TENANTS
    *named, count, advice = refusal([])
    assert [message.split()[3] for message in named] == list(START)
    assert f" {TENANTS} of {TENANTS} tenants " in count and advice.endswith(f"--leavers {TENANTS}")


def check_suspensions():
    rng = random.Random(2)
    late_before, late_after = random_third(rng), random_third(rng)
    old_csv, held = export_of(START, late_before, rng), admitted(START, late_before)

    # A third are late in each roster, which cuts one long circle into many chains.
    circle = yard(lambda n: (n + 1) % TENANTS)
    records = records_from(old_csv, export_of(circle, late_after, rng), STATUS_LAYOUT)
    play(records, held, admitted(circle, late_after))

    records = records_from(old_csv, export_of(START, START, rng), STATUS_LAYOUT)
    play(records, held, {})
    assert len(records) == len(held), "everyone is suspended"


def check_one_tenant_takes_every_unit():
    rng = random.Random(3)
    late = random_third(rng)
    old_csv = export_of(START, late, rng)
    new_csv = STATUS_HEADER + "".join(f"U{n},T0,7,paid\n" for n in reversed(range(TENANTS)))
    records = records_from(old_csv, new_csv, STATUS_LAYOUT, "--leavers", str(TENANTS - 1))
    play(records, admitted(START, late), {"T0": (7, "U0")})


check_chains_and_circles()
check_first()
check_stray_quotes()
check_duplicate_codes()
check_rules_for_new()
check_zero_bytes()
check_first_load()
check_everyone_leaves()
check_suspensions()
check_one_tenant_takes_every_unit()
