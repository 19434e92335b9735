#!/usr/bin/env python3
"""Runs real cleanups, keeps, copies, restores and purgers at once, kills some, and accounts for every item."""
import os
import random
import subprocess
import time
from concurrent.futures import ThreadPoolExecutor
from pathlib import Path

PATRONS = 120
FILES = 20
PROGRAM = os.environ["PROGRAM"]
os.environ["WASTEBASKET"] = str(Path("basket").resolve())


def run(*words):
    return subprocess.run([PROGRAM, *words], capture_output=True, text=True, timeout=120)


def run_and_kill(*words):
    process = subprocess.Popen([PROGRAM, *words], stdout=subprocess.DEVNULL, stderr=subprocess.DEVNULL)
    time.sleep(random.random() * 0.02)
    process.kill()
    process.wait()


def homework(patron):
    return {f"page{page}": f"{patron} {page}" for page in range(FILES)}


def clean_up(patron):
    folder = Path(f"patron{patron}/hw")
    folder.mkdir(parents=True)
    for name, text in homework(patron).items():
        (folder / name).write_text(text)
    grace = "1h" if patron % 4 == 0 else "0s"
    result = run("put", str(folder), "--grace", grace, "--session", f"s{patron}")
    assert result.returncode == 0, result.stderr


def restore(patron):
    if patron % 3 == 0:
        run_and_kill("restore", f"patron{patron}/hw")
    return run("restore", f"patron{patron}/hw").returncode == 0


def copy(patron):
    """Copies a patron's folder twice. The first run is killed, and either may lose its item."""
    run_and_kill("copy", f"patron{patron}/hw", "--to", f"patron{patron}/killed")
    result = run("copy", f"patron{patron}/hw", "--to", f"patron{patron}/copy")
    assert result.returncode == 0 or "nothing" in result.stderr, result.stderr
    found = run("find", "--session", f"s{patron}")
    assert len(found.stdout.splitlines()) == FILES + 1 or "nothing" in found.stderr, found.stderr
    assert "can't" not in found.stderr, found.stderr
    return result.returncode == 0


def keep(patron):
    """Keeps every other patron's folder. Returns True if a promise was printed."""
    if patron % 2 == 0:
        return False
    run_and_kill("keep", "--session", f"s{patron}", "--grace", "0s")
    result = run("keep", "--session", f"s{patron}")
    assert len(result.stdout.splitlines()) == 1 or "nothing" in result.stderr, result.stderr
    assert "can't" not in result.stderr, result.stderr
    return result.stdout != ""


def contents(folder):
    return {file.name: file.read_text() for file in folder.iterdir()}


def purge():
    run_and_kill("purge", "--all")
    result = run("purge", "--all")
    assert result.returncode == 0, result.stderr


assert run("init").returncode == 0
with ThreadPoolExecutor(8) as pool, ThreadPoolExecutor(4) as copiers, ThreadPoolExecutor(4) as keepers:
    list(pool.map(clean_up, range(PATRONS)))
    time.sleep(1.1)
    copies = copiers.map(copy, reversed(range(PATRONS)))
    keeps = keepers.map(keep, range(PATRONS))
    purgers = [pool.submit(purge) for _ in range(2)]
    restored = list(pool.map(restore, range(PATRONS)))
    for purger in purgers:
        purger.result()
    kept = list(keeps)
    copied = list(copies)[::-1]

assert run("purge", "--all").returncode == 0
rows = [line.split("\t") for line in run("list", "--history").stdout.splitlines()]
status = {row[4]: row[1] for row in rows}
assert len(rows) == PATRONS
for patron in range(PATRONS):
    folder = Path(f"patron{patron}/hw")
    if restored[patron]:
        assert contents(folder) == homework(patron)
        assert status[f"s{patron}"] == "restored"
    else:
        assert not folder.exists() and status[f"s{patron}"] == "purged"
        assert patron % 4 != 0, "purged within its grace period"
        assert not kept[patron], "purged after it was kept"
    assert folder.with_name("copy").exists() == copied[patron]
    for made in folder.parent.iterdir():
        assert made.name in ("hw", "copy", "killed") and contents(made) == homework(patron)

assert len(list(Path("basket/items").iterdir())) == PATRONS, "a killed copy wasn't freed"
assert not list(Path("basket").glob("items/*/item")) + list(Path("basket").glob("items/*/doomed"))
print(f"{sum(restored)} restored, {PATRONS - sum(restored)} purged, {sum(copied)} copied, {sum(kept)} kept")
