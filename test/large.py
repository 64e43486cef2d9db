#!/usr/bin/env python3
"""Runs the built program, $PROGRAM, on large apps, and checks every entry of what it writes."""
import os
import plistlib
import shutil
import subprocess
from pathlib import Path
from xml.etree import ElementTree

COUNT = int(os.environ.get("ENTRIES", 6000))
WORDS = {"en": "Sent", "ha": "Ƙuɗi ƴa", "ig": "Ụgwọ ṅ", "yo": "O\u0323\u0300rẹ\u0301"}


def android_path(code):
    return Path("res", "values" if code == "en" else f"values-{code}", "strings.xml")


def ios_path(code):
    return Path("ios", f"{code}.lproj", "Localizable.strings")


def write_apps(code, android_versions, ios_versions):
    """Entry n has the version at n % 6 in each list, and none means that it's missing."""
    strings = "".join(f'  <string name="{k}">{v}</string>\n' for k, v in android_entries(code, android_versions).items())
    android_path(code).write_text(f"<resources>\n{strings}</resources>\n", encoding="utf-8")
    fmt = plistlib.FMT_BINARY if code == "yo" else plistlib.FMT_XML
    ios_path(code).write_bytes(plistlib.dumps(ios_entries(code, ios_versions), fmt=fmt))


def android_entries(code, versions):
    return {f"text_{n}": rf"{WORDS[code]}\'{n}\n%2$d %1$s {v}" for n in range(COUNT) if (v := versions[n % 6])}


def ios_entries(code, versions):
    return {f"text.{n}": f"{WORDS[code]}'{n}\n%2$lld %1$@ {v}" for n in range(COUNT) if (v := versions[n % 6])}


def sync(*options):
    return subprocess.run([os.environ["PROGRAM"], "res", "ios", "sync", *options], check=False).returncode


def every_file():
    return {path: (path.stat().st_mtime_ns, path.read_bytes()) for path in Path().rglob("*") if path.is_file()}


for code in WORDS:
    android_path(code).parent.mkdir(parents=True)
    ios_path(code).parent.mkdir(parents=True)
    write_apps(code, ["old"] * 5 + [None], ["old"] * 5 + [None])

Path("sync").mkdir()
Path("sync/pairs.txt").write_text("".join(f"text_{n} = text.{n}\n" for n in range(5, COUNT, 6)))
assert sync() == 0

for code in WORDS:
    write_apps(code, ["old", "A", "old", "A", "same", None], ["old", "old", "B", "B", "same", "new"])
for folder in ["res", "ios", "sync"]:
    shutil.copytree(folder, Path("by_language", folder))
assert sync() == 1

for code in WORDS:
    android = {string.get("name"): string.text for string in ElementTree.parse(android_path(code)).getroot()}
    assert android == android_entries(code, ["old", "A", "B", "A", "same", "new"]), code
    assert plistlib.loads(ios_path(code).read_bytes()) == ios_entries(code, ["old", "A", "B", "B", "same", "new"]), code
    listed = [line for line in Path(f"sync/conflicts/{code}.txt").read_text(encoding="utf-8").splitlines() if " = " in line]
    assert listed == sorted(f"text_{n} = text.{n}" for n in range(3, COUNT, 6)), code

# A second run doesn't so much as touch a file.
before = every_file()
assert sync() == 1
assert every_file() == before

# One language at a time, the same edits end in the same files. Each run touches only its own.
os.chdir("by_language")
for code in WORDS:
    own = {android_path(code), ios_path(code), Path(f"sync/agreed/{code}.json"), Path(f"sync/conflicts/{code}.txt")}
    before = every_file()
    assert sync("--language", code) == 1
    after = every_file()
    assert {path for path in before | after if before.get(path) != after.get(path)} == own, code
    assert sync("--language", code) == 1
    assert every_file() == after, code

assert all(contents == Path("..", path).read_bytes() for path, (_, contents) in every_file().items())
