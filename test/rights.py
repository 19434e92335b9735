#!/usr/bin/env python3
"""Has the built program make folders again on a real disk, where access lists are inherited."""
import errno
import os
import struct
import subprocess
import sys
from pathlib import Path

ACCESS, DEFAULT = "system.posix_acl_access", "system.posix_acl_default"
OWNER, USER, GROUP, NAMED_GROUP, MASK, OTHERS = 1, 2, 4, 8, 16, 32


def run(*words):
    subprocess.run([os.environ["PROGRAM"], "--basket", "shared/basket", *words], check=True, capture_output=True)


def set_list(path, name, rights):
    os.setxattr(path, name, struct.pack("<I", 2) + b"".join(struct.pack("<HHi", *right) for right in rights))


def describe(path):
    return oct(os.stat(path).st_mode & 0o777), [name for name in os.listxattr(path) if name in (ACCESS, DEFAULT)]


def make(name, mode):
    os.mkdir(name)
    os.chmod(name, mode)
    Path(name, "essay").write_text("text")


def make_again(name):
    run("put", f"{name}/essay")
    os.rmdir(name)
    run("restore", f"{name}/essay")
    return describe(name)


os.mkdir("shared")
try:
    set_list("shared", DEFAULT, [(OWNER, 7, -1), (GROUP, 5, -1), (NAMED_GROUP, 7, 100), (MASK, 7, -1), (OTHERS, 5, -1)])
except OSError as error:
    if error.errno != errno.EOPNOTSUPP:
        raise
    print("this disk has no access lists")
    sys.exit()
run("init")

make("plain", 0o750)
made = make_again("plain")
assert made == ("0o750", []), f"a folder got the basket's lists: {made}"

make("listed", 0o700)
set_list("listed", ACCESS, [(OWNER, 7, -1), (USER, 7, 1002), (GROUP, 0, -1), (MASK, 7, -1), (OTHERS, 0, -1)])
made = make_again("listed")
assert made == ("0o700", []), f"a folder was opened to its group: {made}"

make("strict", 0o755)
set_list("strict", DEFAULT, [(OWNER, 7, -1), (GROUP, 0, -1), (OTHERS, 0, -1)])
made = make_again("strict")
assert made == ("0o700", []), f"a folder's new files are no longer private: {made}"

# A copy is made in the basket too.
make("whole", 0o750)
run("put", "whole")
run("copy", "whole")
assert describe("whole") == ("0o750", []) and describe("whole/essay")[1] == [], "a copy got the basket's lists"
