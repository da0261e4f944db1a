#!/usr/bin/env python3
"""Runs the built program on large rosters, and plays each update file on a pretend controller."""
import os
import random
import subprocess

TENANTS = 200_000
LAYOUT = """
length 32
ending nothing
marker add    NEW
marker change MOD
marker remove X
field code   1-8   right 0
field action 10-12 left  -
field tenant 13-20 left  space
field unit   25-32 right .
"""
RECORD_LENGTH = 32

BY_STATUS = "units unit\nstatus state\nallow paid\ndeny late\n"


def write_roster(name, roster):
    with open(name, "w") as file:
        file.write("unit,tenant,code\n")
        file.writelines(f"{unit},{tenant},{code}\n" for tenant, (code, unit) in roster.items())


def check(old, new, *options):
    """Checks the rules after every record, and returns how many records there were."""
    write_roster("old.csv", old)
    write_roster("new.csv", new)
    return play(old, new, *options)


def play(old, new, *options):
    """Runs on the files as they are. The controller has to get from `old` to `new`."""
    command = [os.environ["PROGRAM"], "old.csv", "new.csv", "layout", "--out", "updates"]
    subprocess.run([*command, *options], check=True, capture_output=True, timeout=60)
    with open("updates", newline="") as file:
        updates = file.read()
    assert len(updates) % RECORD_LENGTH == 0

    gate = dict(old)
    codes_in_use = {code for code, _ in gate.values()}
    for start in range(0, len(updates), RECORD_LENGTH):
        record = updates[start : start + RECORD_LENGTH]
        marker, tenant = record[9:12], record[12:20].rstrip(" ")
        code, unit = int(record[0:8]), record[24:32].lstrip(".")
        assert marker in ("NEW", "MOD", "X--"), record
        assert (marker == "NEW") == (tenant not in gate), record
        if marker != "NEW":
            codes_in_use.remove(gate.pop(tenant)[0])
        if marker != "X--":
            assert code not in codes_in_use, record
            codes_in_use.add(code)
            gate[tenant] = (code, unit)

    assert gate == new
    return len(updates) // RECORD_LENGTH


def write_export(name, roster, late, rng):
    """Gives each tenant two rows, far apart, and returns those whom the controller should hold."""
    rows = []
    for tenant, (code, unit) in roster.items():
        states = rng.sample(["paid", "late" if tenant in late else "paid"], 2)
        rows += [f"{unit},{tenant},{code},{states[0]}\n", f"Z{unit},{tenant},{code},{states[1]}\n"]
    rng.shuffle(rows)
    with open(name, "w") as file:
        file.writelines(["unit,tenant,code,state\n", *rows])
    return {tenant: entry for tenant, entry in roster.items() if tenant not in late}


def refusal(rows):
    """Checks that the run stops and leaves the earlier file alone, and returns its messages."""
    with open("bad.csv", "w") as file:
        file.write("unit,tenant,code\n")
        file.writelines(f"{row}\n" for row in rows)
    with open("updates", "w") as file:
        file.write("earlier")
    command = [os.environ["PROGRAM"], "old.csv", "bad.csv", "layout", "--out", "updates"]
    result = subprocess.run(command, capture_output=True, text=True, timeout=60)
    assert result.returncode == 1
    *messages, last = result.stderr.splitlines()
    assert last == "gate-update: nothing was written"
    with open("updates") as file:
        assert file.read() == "earlier"
    return messages


def check_refused(rows, bad_lines):
    assert [int(message.split(":")[2]) for message in refusal(rows)] == list(bad_lines)


def place_of(tenant):
    """Returns the number of the tenant's last record in the update file, counted from 1."""
    with open("updates") as file:
        updates = file.read()
    return updates.rindex(tenant.ljust(8)) // RECORD_LENGTH + 1


def yard(code_for):
    return {f"T{n}": (code_for(n), f"U{n}") for n in range(TENANTS)}


def random_yard(rng):
    pool = range(TENANTS * 11 // 10)
    pairs = zip(rng.sample(pool, TENANTS), rng.sample(pool, TENANTS))
    return {f"T{n}": (code, f"U{rng.randrange(3)}") for n, code in pairs}


with open("layout", "w") as layout:
    layout.write(LAYOUT)

start = yard(lambda n: n)
assert check(start, yard(lambda n: n + 1)) == TENANTS, "one long chain"
assert check(start, yard(lambda n: (n + 1) % TENANTS)) == TENANTS + 1, "one long circle"
assert check(start, yard(lambda n: n ^ 1)) == TENANTS * 3 // 2, "everyone swaps"
rng = random.Random(1)
check(random_yard(rng), random_yard(rng))

# With --first, a tenant waits for all of their own chain or circle, and for nobody else.
for new, first, place in [
    (yard(lambda n: n + 1), "T0", TENANTS),
    (yard(lambda n: (n + 1) % TENANTS), "T0", TENANTS + 1),
    (yard(lambda n: n ^ 1), f"T{TENANTS - 1}", 2),
    (yard(lambda n: n + TENANTS), f"T{TENANTS - 1}", 1),
]:
    check(start, new, "--first", first)
    assert place_of(first) == place

# Reading starts again after each stray quote, which mustn't make it slow.
check_refused((f'"U,T{n},{n}' for n in range(TENANTS)), range(2, TENANTS + 2))
check_refused((f"U,T{n},{n // 2}" for n in range(TENANTS)), range(3, TENANTS + 2, 2))
check_refused((f"U,T{n},#{n}" for n in range(TENANTS)), range(2, TENANTS + 2))
check_refused((f"U,#{n},{n}" for n in range(TENANTS)), range(2, TENANTS + 2))
check_refused((f'",T{n},{n}\n",T{n},{n}' for n in range(TENANTS)), range(2, 2 * TENANTS + 2, 2))
check_refused([*(f"U,T{n},{n}" for n in range(TENANTS)), "\0", "\0"], [TENANTS + 2])

assert check({}, start, "--empty-old") == TENANTS, "a first load"
assert check(start, {}, "--leavers", str(TENANTS)) == TENANTS, "everyone leaves"
*named, count, advice = refusal([])
assert [message.split()[3] for message in named] == list(start)
assert f" {TENANTS} of {TENANTS} tenants " in count and advice.endswith(f"--leavers {TENANTS}")

with open("layout", "a") as layout:
    layout.write(BY_STATUS)

# A third are late in each roster, which cuts one long circle into many chains.
late_before, late_after = (set(rng.sample(list(start), TENANTS // 3)) for _ in range(2))
held = write_export("old.csv", start, late_before, rng)
play(held, write_export("new.csv", yard(lambda n: (n + 1) % TENANTS), late_after, rng))
assert play(held, write_export("new.csv", start, start, rng)) == len(held), "everyone is suspended"

with open("new.csv", "w") as file:
    file.write("unit,tenant,code,state\n")
    file.writelines(f"U{n},T0,7,paid\n" for n in reversed(range(TENANTS)))
play(held, {"T0": (7, "U0")}, "--leavers", str(TENANTS - 1))

with open("layout", "w") as layout:
    layout.write(LAYOUT + "shortest 6\n")

write_roster("old.csv", start)
check_refused((f"U,T{n},{n}" for n in range(TENANTS)), range(2, 100_000 + 2))
