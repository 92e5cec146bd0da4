#!/usr/bin/env python3
"""Goes through every screen on dossiers that are far larger or deeper than a real device's."""
import csv, os, subprocess, time
from terminal import Program


def write(folder, hazards, requirements, tests, links, revised, are_run=True, subsystems=20):
    """Every test that's run passes, and every link is approved for revision 1. `revised` have a second."""
    kinds = {"hazard": hazards, "requirement": requirements, "test": tests}
    files = {
        "items": ["id,kind,subsystem,title"]
        + [f"{id},{kind},Part {n % subsystems},About {id}" for kind, ids in kinds.items() for n, id in enumerate(ids)],
        "revisions": ["item,revision,date,change"]
        + [f"{id},1,2020-01-01," for id in hazards + requirements + tests]
        + [f"{id},2,2020-03-01,Reworded" for id in revised],
        "links": ["from,from_revision,to,to_revision"] + [f"{a},1,{b},1" for a, b in links],
        "results": ["test,revision,date,outcome"] + [f"{id},1,2020-02-01,pass" for id in tests if are_run],
    }
    os.makedirs(folder)
    for name, lines in files.items():
        with open(f"{folder}/{name}.csv", "w") as file:
            file.write("\n".join(lines) + "\n")


def ids(letter, count):
    return [f"{letter}{n}" for n in range(count)]


def review(folder, summary, ranking, top_link, first_hazard):
    with Program(folder) as program:
        program.expect("", summary)
        program.expect("t", "anything stale")
        program.expect("\r\t", ranking)
        program.expect("s", "Part 0")
        program.expect("\r\r", f"Hazards left unsupported by {top_link}")
        program.expect("\r", first_hazard)
        program.expect("nh", "History")
        program.quit()


def review_untraced(folder, summary, first_row, last_row):
    with Program(folder) as program:
        program.expect("", summary)
        program.expect("u", first_row)
        program.expect("\x1b[F", last_row)
        program.expect("h", "History")
        program.quit()


def review_work(folder, count, first_row, forecast, details):
    """Ticks the first job, and then prints them all. Returns the printed rows."""
    with Program(folder) as program:
        program.expect("", "supported")
        program.expect("\t\t", f"{count:,} jobs listed")
        program.expect(" ", f"[x] {first_row}")
        program.expect("\x1b[H", f"Forecast: {forecast} would be supported")
        program.expect("\x1b[H", details)
        program.expect("s", "Part 0")
        program.expect("\r\r", "Hazards left unsupported by")
        program.expect("\rh", "History")
        program.quit()

    started = time.monotonic()
    printed = subprocess.run([os.environ["PROGRAM"], "--work", folder], stdin=subprocess.DEVNULL,
                             capture_output=True, text=True, check=True).stdout
    print(f"{time.monotonic() - started:.3f} s: --work {folder}")
    rows = list(csv.DictReader(printed.splitlines()))
    assert len({(row["id"], row["to"]) for row in rows}) == len(rows) == count
    return rows


def summarize(folder, subsystems, figures, total, note=""):
    """Every subsystem's row should have the same figures."""
    started = time.monotonic()
    run = subprocess.run([os.environ["PROGRAM"], "--summary", folder], stdin=subprocess.DEVNULL,
                         capture_output=True, check=True)
    print(f"{time.monotonic() - started:.3f} s: --summary {folder}")
    rows = [f"{name},{figures}" for name in sorted(ids("Part ", subsystems))]
    assert run.stdout.decode().split("\n")[1:] == rows + [f"total,{total}", ""]
    assert run.stderr.decode() == note


# Each hazard has ten requirements of its own, with two tests each. One in 100 has been revised.
write("wide", ids("H", 5_000), ids("R", 50_000), ids("T", 100_000),
      [(f"H{n // 10}", f"R{n}") for n in range(50_000)] + [(f"R{n // 2}", f"T{n}") for n in range(100_000)],
      [f"R{n}" for n in range(0, 50_000, 100)])
review("wide", "4,500 of 5,000 hazards supported · 100,000 of 100,000 tests passing",
       "1,500 stale links", "H0 → R0", "H0 · Part 0 · 20 of 20 tests passing")
review_work("wide", 1_500, "1 0 review link H0 → R0", "4,500 of 5,000 hazards", "2 older passes: T0; T1")

# The same, but nothing has been run and every requirement has been revised.
write("undone", ids("H", 5_000), ids("R", 50_000), ids("T", 100_000),
      [(f"H{n // 10}", f"R{n}") for n in range(50_000)] + [(f"R{n // 2}", f"T{n}") for n in range(100_000)],
      ids("R", 50_000), are_run=False)
review_work("undone", 250_000, "1 0 run T0", "0 of 5,000 hazards", "This test has never been run.")
summarize("undone", 20, "250,0,0,250,0,5000,0", "5000,0,0,5000,0,100000,0")

# Every hazard rests on the same 10,000 requirements and their tests.
write("shared", ids("H", 1_000), ["ROOT"] + ids("R", 10_000), ids("T", 10_000),
      [(f"H{n}", "ROOT") for n in range(1_000)]
      + [link for n in range(10_000) for link in [("ROOT", f"R{n}"), (f"R{n}", f"T{n}")]],
      [f"R{n}" for n in range(0, 10_000, 10)])
review("shared", "0 of 1,000 hazards supported · 10,000 of 10,000 tests passing",
       "Leaves 1,000 hazards unsupported", "R0 → T0", "H0 · Part 0 · 10,000 of 10,000 tests passing")
rows = review_work("shared", 2_000, "1,000 0 review link R0 → T0", "0 of 1,000 hazards", "1 older pass: T0")
assert all(row["hazard_ids"] == "; ".join(ids("H", 1_000)) for row in rows)
summarize("shared", 20, "50,0,50,0,0,10000,10000", "1000,0,1000,0,0,10000,10000")

# Each requirement links to the next two, so the paths to the one test are beyond counting.
write("deep", ["H"], ids("R", 100_000), ["T"],
      [("H", "R0"), ("R99999", "T")]
      + [(f"R{n}", f"R{n + step}") for n in range(100_000) for step in (1, 2) if n + step < 100_000],
      ["R99999"])
review("deep", "0 of 1 hazard supported · 1 of 1 test passing",
       "3 stale links", "R99997 → R99999", "H · Part 0 · 1 of 1 test passing")
review_work("deep", 3, "1 0 review link R99997 → R99999", "0 of 1 hazard", "1 older pass: T")
summarize("deep", 1, "1,0,1,0,0,1,1", "1,0,1,0,0,1,1")

# No hazard has a link, so all of the requirements and tests are untraced.
write("untraced", ids("H", 5_000), ids("R", 50_000), ids("T", 100_000),
      [(f"R{n // 2}", f"T{n}") for n in range(100_000)], [])
review_untraced("untraced", "150,000 untraced items, with no failing test",
                "R0 About R0 Part 0 ✓ supported", "T99999 About T99999 Part 19 ✓ passed")
summarize("untraced", 20, "250,0,0,250,0,0,0", "5000,0,0,5000,0,0,0",
          "150,000 untraced items, with no failing test\n")

# Each hazard has a subsystem of its own.
write("scattered", ids("H", 50_000), ids("R", 50_000), ids("T", 50_000),
      [link for n in range(50_000) for link in [(f"H{n}", f"R{n}"), (f"R{n}", f"T{n}")]],
      [], subsystems=50_000)
summarize("scattered", 50_000, "1,1,0,0,0,1,1", "50000,50000,0,0,0,50000,50000")
