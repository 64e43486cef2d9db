"""What the scripts for large apps share. They start in an empty folder, and $PROGRAM is the built program."""
import os
import plistlib
import subprocess
from pathlib import Path

CODES = ["en", "ha", "ig", "yo"]


def android_path(code):
    return Path("res", "values" if code == "en" else f"values-{code}", "strings.xml")


def strings_path(code):
    return Path("ios", f"{code}.lproj", "Localizable.strings")


def stringsdict_path(code):
    return strings_path(code).with_suffix(".stringsdict")


def make_folders(pair_lines):
    for code in CODES:
        android_path(code).parent.mkdir(parents=True)
        strings_path(code).parent.mkdir(parents=True)

    Path("sync").mkdir()
    Path("sync/pairs.txt").write_text("".join(f"{line}\n" for line in pair_lines))


def numbered(count, versions):
    """Yields each entry's number and version. Entry n has the version at n % 6, and None means that it's missing."""
    return ((n, version) for n in range(count) if (version := versions[n % 6]))


def write_resources(code, elements):
    body = "".join(f"  {element}\n" for element in elements)
    android_path(code).write_text(f"<resources>\n{body}</resources>\n", encoding="utf-8")


def write_plist(path, values):
    """Yoruba's are binary, and the rest are XML."""
    fmt = plistlib.FMT_BINARY if path.parent.name == "yo.lproj" else plistlib.FMT_XML
    path.write_bytes(plistlib.dumps(values, fmt=fmt))


def sync(*options):
    return subprocess.run([os.environ["PROGRAM"], "res", "ios", "sync", *options], check=False).returncode


def listed_conflicts(code):
    lines = Path(f"sync/conflicts/{code}.txt").read_text(encoding="utf-8").splitlines()
    return [line for line in lines if " = " in line]


def every_file():
    return {path: (path.stat().st_mtime_ns, path.read_bytes()) for path in Path().rglob("*") if path.is_file()}


def check_second_run(*options):
    """It finds the same conflicts, and doesn't so much as touch a file."""
    before = every_file()
    assert sync(*options) == 1, options
    assert every_file() == before, options
