#!/usr/bin/env python3
"""Runs the built program, $PROGRAM, on large apps, and checks every entry of what it writes."""
import os
import plistlib
import shutil
from pathlib import Path
from xml.etree import ElementTree

import apps
from apps import CODES, android_path, strings_path, sync

COUNT = int(os.environ.get("ENTRIES", 6000))
WORDS = {"en": "Sent", "ha": "Ƙuɗi ƴa", "ig": "Ụgwọ ṅ", "yo": "O\u0323\u0300rẹ\u0301"}


def android_entries(code, versions):
    return {f"text_{n}": rf"{WORDS[code]}\'{n}\n%2$d %1$s {v}" for n, v in apps.numbered(COUNT, versions)}


def ios_entries(code, versions):
    return {f"text.{n}": f"{WORDS[code]}'{n}\n%2$lld %1$@ {v}" for n, v in apps.numbered(COUNT, versions)}


def write_apps(code, android_versions, ios_versions):
    strings = android_entries(code, android_versions)
    apps.write_resources(code, (f'<string name="{name}">{text}</string>' for name, text in strings.items()))
    apps.write_plist(strings_path(code), ios_entries(code, ios_versions))


apps.make_folders(f"text_{n} = text.{n}" for n in range(5, COUNT, 6))
for code in CODES:
    write_apps(code, ["old"] * 5 + [None], ["old"] * 5 + [None])
assert sync() == 0

for code in CODES:
    write_apps(code, ["old", "A", "old", "A", "same", None], ["old", "old", "B", "B", "same", "new"])
for folder in ["res", "ios", "sync"]:
    shutil.copytree(folder, Path("by_language", folder))
assert sync() == 1

for code in CODES:
    android = {string.get("name"): string.text for string in ElementTree.parse(android_path(code)).getroot()}
    assert android == android_entries(code, ["old", "A", "B", "A", "same", "new"]), code
    ios = plistlib.loads(strings_path(code).read_bytes())
    assert ios == ios_entries(code, ["old", "A", "B", "B", "same", "new"]), code
    assert apps.listed_conflicts(code) == sorted(f"text_{n} = text.{n}" for n in range(3, COUNT, 6)), code

apps.check_second_run()

# One language at a time, the same edits end in the same files. Each run touches only its own.
os.chdir("by_language")
for code in CODES:
    own = {android_path(code), strings_path(code), Path(f"sync/agreed/{code}.json"), Path(f"sync/conflicts/{code}.txt")}
    before = apps.every_file()
    assert sync("--language", code) == 1
    after = apps.every_file()
    assert {path for path in before | after if before.get(path) != after.get(path)} == own, code
    apps.check_second_run("--language", code)

assert all(contents == Path("..", path).read_bytes() for path, (_, contents) in apps.every_file().items())
