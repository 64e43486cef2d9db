#!/usr/bin/env python3
"""Runs the built program, $PROGRAM, on apps with many plurals, and checks every form of what it writes."""
import os
import plistlib
import subprocess
from pathlib import Path
from xml.etree import ElementTree

COUNT = int(os.environ.get("ENTRIES", 3000))
FORMS = {"en": ["one", "other"], "ha": ["one", "other"], "ig": ["other"], "yo": ["other"]}


def android_path(code):
    return Path("res", "values" if code == "en" else f"values-{code}", "strings.xml")


def ios_path(code):
    return Path("ios", f"{code}.lproj", "Localizable.stringsdict")


def android_plurals(code, versions):
    """Plural n has the version at n % 6, and none means that it's missing."""
    return {
        f"text_{n}": {form: rf"Ƙọ\'{n} {form} %2$s %1$d {v}" for form in FORMS[code]}
        for n in range(COUNT)
        if (v := versions[n % 6])
    }


def ios_plural(code, n, version):
    """Those that the sync adds have its layout. The rest have their own, and a further form."""
    variable, size, further = ("count", "lld", {}) if n % 6 == 5 else ("n", "lu", {"zero": "None for %2$@"})
    rule = {"NSStringFormatSpecTypeKey": "NSStringPluralRuleType", "NSStringFormatValueTypeKey": size}
    forms = {form: f"Ƙọ'{n} {form} %2$@ %1${size} {version}" for form in FORMS[code]}
    return {"NSStringLocalizedFormatKey": f"%#@{variable}@", variable: rule | further | forms}


def ios_plurals(code, versions):
    return {f"text.{n}": ios_plural(code, n, v) for n in range(COUNT) if (v := versions[n % 6])}


def write_apps(code, android_versions, ios_versions):
    lines = ["<resources>"]
    for name, forms in android_plurals(code, android_versions).items():
        items = "".join(f'<item quantity="{form}">{text}</item>' for form, text in forms.items())
        lines.append(f'  <plurals name="{name}">{items}</plurals>')
    android_path(code).write_text("\n".join([*lines, "</resources>\n"]), encoding="utf-8")
    fmt = plistlib.FMT_BINARY if code == "yo" else plistlib.FMT_XML
    ios_path(code).write_bytes(plistlib.dumps(ios_plurals(code, ios_versions), fmt=fmt))


def sync():
    return subprocess.run([os.environ["PROGRAM"], "res", "ios", "sync"], check=False).returncode


def every_file():
    return {path: (path.stat().st_mtime_ns, path.read_bytes()) for path in Path().rglob("*") if path.is_file()}


for code in FORMS:
    android_path(code).parent.mkdir(parents=True)
    ios_path(code).parent.mkdir(parents=True)
    write_apps(code, ["old"] * 5 + [None], ["old"] * 5 + [None])

Path("ios/en.lproj/Localizable.strings").write_bytes(plistlib.dumps({}))
Path("sync").mkdir()
Path("sync/pairs.txt").write_text("".join(f"plural: text_{n} = text.{n}\n" for n in range(5, COUNT, 6)))
assert sync() == 0

for code in FORMS:
    write_apps(code, ["old", "A", "old", "A", "same", "new"], ["old", "old", "B", "B", "same", None])
assert sync() == 1

for code in FORMS:
    root = ElementTree.parse(android_path(code)).getroot()
    android = {plural.get("name"): {item.get("quantity"): item.text for item in plural} for plural in root}
    assert android == android_plurals(code, ["old", "A", "B", "A", "same", "new"]), code
    assert plistlib.loads(ios_path(code).read_bytes()) == ios_plurals(code, ["old", "A", "B", "B", "same", "new"]), code
    listed = [line for line in Path(f"sync/conflicts/{code}.txt").read_text(encoding="utf-8").splitlines() if " = " in line]
    assert listed == sorted(f"plural: text_{n} = text.{n}" for n in range(3, COUNT, 6)), code

# A second run doesn't so much as touch a file.
before = every_file()
assert sync() == 1
assert every_file() == before
