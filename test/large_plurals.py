#!/usr/bin/env python3
"""Runs the built program, $PROGRAM, on apps with many plurals, and checks every form of what it writes."""
import os
import plistlib
from xml.etree import ElementTree

import apps
from apps import CODES, android_path, stringsdict_path, sync

COUNT = int(os.environ.get("ENTRIES", 3000))
FORMS = {"en": ["one", "other"], "ha": ["one", "other"], "ig": ["other"], "yo": ["other"]}


def android_plurals(code, versions):
    return {
        f"text_{n}": {form: rf"Ƙọ\'{n} {form} %2$s %1$d {v}" for form in FORMS[code]}
        for n, v in apps.numbered(COUNT, versions)
    }


def ios_plural(code, n, version):
    """Those that the sync adds have its layout. The rest have their own, and a further form."""
    variable, size, further = ("count", "lld", {}) if n % 6 == 5 else ("n", "lu", {"zero": "None for %2$@"})
    rule = {"NSStringFormatSpecTypeKey": "NSStringPluralRuleType", "NSStringFormatValueTypeKey": size}
    forms = {form: f"Ƙọ'{n} {form} %2$@ %1${size} {version}" for form in FORMS[code]}
    return {"NSStringLocalizedFormatKey": f"%#@{variable}@", variable: rule | further | forms}


def ios_plurals(code, versions):
    return {f"text.{n}": ios_plural(code, n, v) for n, v in apps.numbered(COUNT, versions)}


def plurals_element(name, forms):
    items = "".join(f'<item quantity="{form}">{text}</item>' for form, text in forms.items())
    return f'<plurals name="{name}">{items}</plurals>'


def write_apps(code, android_versions, ios_versions):
    plurals = android_plurals(code, android_versions)
    apps.write_resources(code, (plurals_element(name, forms) for name, forms in plurals.items()))
    apps.write_plist(stringsdict_path(code), ios_plurals(code, ios_versions))


apps.make_folders(f"plural: text_{n} = text.{n}" for n in range(5, COUNT, 6))
apps.write_plist(apps.strings_path("en"), {})
for code in CODES:
    write_apps(code, ["old"] * 5 + [None], ["old"] * 5 + [None])
assert sync() == 0

for code in CODES:
    write_apps(code, ["old", "A", "old", "A", "same", "new"], ["old", "old", "B", "B", "same", None])
assert sync() == 1

for code in CODES:
    root = ElementTree.parse(android_path(code)).getroot()
    android = {plural.get("name"): {item.get("quantity"): item.text for item in plural} for plural in root}
    assert android == android_plurals(code, ["old", "A", "B", "A", "same", "new"]), code
    ios = plistlib.loads(stringsdict_path(code).read_bytes())
    assert ios == ios_plurals(code, ["old", "A", "B", "B", "same", "new"]), code
    assert apps.listed_conflicts(code) == sorted(f"plural: text_{n} = text.{n}" for n in range(3, COUNT, 6)), code

apps.check_second_run()
