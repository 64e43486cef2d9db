"""The Python side of formats.stet."""
import plistlib
import re
from xml.etree import ElementTree
from xml.parsers import expat
from xml.sax.saxutils import escape, quoteattr

from stet import Entries, Entry, Form, PluralEntry, Rule, Shape
from xml_editor import XmlEditor

XLIFF_NOTE = "{urn:oasis:names:tc:xliff:document:1.2}g"

FORMAT_KEY = "NSStringLocalizedFormatKey"
TYPE_KEY = "NSStringFormatSpecTypeKey"
SIZE_KEY = "NSStringFormatValueTypeKey"
PLURAL_TYPE = "NSStringPluralRuleType"

# For a file that has no entry to take its indent from.
RESOURCES_INDENT = "    "
PLIST_INDENT = "\t"


def read_resources(file):
    root = parse_xml(file)
    if root.tag != "resources":
        raise ValueError("its root element isn't <resources>")

    strings = [
        Entry(element.get("name"), text_of(element), shape_of(element), is_translatable(element))
        for element in root
        if is_string_resource(element)
    ]
    plurals = [
        PluralEntry(element.get("name"), items_of(element), None, is_translatable(element))
        for element in root.findall("plurals[@name]")
    ]
    return Entries(strings, plurals)


def read_plist(file):
    entries = load_plist(file).entries
    if is_binary(file):
        return [
            Entry(key, value, Shape.plain) if isinstance(value, str) else Entry(key, "", Shape.other)
            for key, value in entries
        ]

    # plistlib drops the text before a tag inside a key or a string, and doesn't say so.
    return [
        Entry(key, text_of(element), shape_of(element)) if isinstance(value, str) else Entry(key, "", Shape.other)
        for (key, element), (_, value) in zip(keyed_elements(top_dict(parse_xml(file))), entries, strict=True)
    ]


def read_stringsdict(file):
    root = load_plist(file)
    entries = binary_tree(root) if is_binary(file) else xml_tree(top_dict(parse_xml(file)))
    return [plural_entry(key, value if isinstance(value, list) else []) for key, value in entries]


def binary_tree(value, levels=3):
    """Gives a dictionary as a list of its keys and values, and anything else as its text and shape.

    A form is inside three dictionaries: the file's, its entry's and its rule's.
    """
    if isinstance(value, dict) and levels > 0:
        return [(key, binary_tree(inner, levels - 1)) for key, inner in value.entries]
    return (value, Shape.plain) if isinstance(value, str) else ("", Shape.other)


def xml_tree(element, levels=3):
    """The same, for XML."""
    if element.tag == "dict" and levels > 0:
        return [(key, xml_tree(inner, levels - 1)) for key, inner in keyed_elements(element)]
    return (text_of(element), shape_of(element)) if element.tag == "string" else ("", Shape.other)


def plural_entry(name, fields):
    rules = [(variable, rule) for variable, rule in fields if isinstance(rule, list)]
    forms = [Form(key, *value) for _, rule in rules for key, value in rule if key not in (TYPE_KEY, SIZE_KEY)]
    return PluralEntry(name, forms, plural_rule(fields, *rules[0]) if len(rules) == 1 else None)


def plural_rule(fields, variable, rule):
    whole_format, size = only_text(fields, FORMAT_KEY), only_text(rule, SIZE_KEY)
    is_plural = (
        whole_format in (f"%#@{variable}@", f"%1$#@{variable}@")
        and [key for key, _ in fields].count(variable) == 1
        and only_text(rule, TYPE_KEY) == PLURAL_TYPE
        and size is not None
    )
    return Rule(whole_format, variable, size) if is_plural else None


def only_text(fields, wanted):
    """Returns a key's text, or None if it's missing, repeated or not a string."""
    match [value for key, value in fields if key == wanted]:
        case [(str(text), shape)] if shape != Shape.other:
            return text
    return None


def edit_android_strings(file, edits):
    def index(root):
        return root, {element.get("name"): element for element in root if is_string_resource(element)}

    def rewrite(editor, element, edit):
        editor.replace(element, xml_text(edit.text))
        if needs_formatted_false(edit.text):
            editor.set_attribute(element, "formatted", "false")

    def new_lines(edit):
        formatted = ' formatted="false"' if needs_formatted_false(edit.text) else ""
        return [(0, f"<string name={quoteattr(edit.name)}{formatted}>{xml_text(edit.text)}</string>")]

    return edit_xml(file, edits, index, rewrite, new_lines, RESOURCES_INDENT)


def edit_android_plurals(file, edits):
    def index(root):
        return root, {element.get("name"): element for element in root.findall("plurals")}

    def rewrite(editor, element, edit):
        replace_forms(editor, {item.get("quantity"): item for item in element.findall("item")}, edit.forms)

    def new_lines(edit):
        items = [(1, f"<item quantity={quoteattr(form.quantity)}>{xml_text(form.text)}</item>") for form in edit.forms]
        return [(0, f"<plurals name={quoteattr(edit.name)}>"), *items, (0, "</plurals>")]

    return edit_xml(file, edits, index, rewrite, new_lines, RESOURCES_INDENT)


def edit_ios_strings(file, edits):
    if is_binary(file):
        return edit_binary(file, edits, lambda _, edit: edit.text)

    def rewrite(editor, element, edit):
        editor.replace(element, xml_text(edit.text))

    def new_lines(edit):
        return plist_lines(edit.name, edit.text)

    return edit_xml(file, edits, index_plist, rewrite, new_lines, PLIST_INDENT)


def edit_ios_plurals(file, edits):
    if is_binary(file):
        return edit_binary(file, edits, edited_plural)

    def rewrite(editor, element, edit):
        rule = dict(keyed_elements(element))[edit.rule.variable]
        replace_forms(editor, dict(keyed_elements(rule)), edit.forms)

    def new_lines(edit):
        return plist_lines(edit.name, edited_plural(None, edit))

    return edit_xml(file, edits, index_plist, rewrite, new_lines, PLIST_INDENT)


def edit_xml(file, edits, index, rewrite, new_lines, default_indent):
    """Rewrites each entry that the file has, and adds the others at the end.

    `index` takes the root, and returns the entries' parent and their elements by name.
    """
    root = parse_xml(file)
    editor = XmlEditor(file, root)
    parent, elements = index(root)
    added = []
    for edit in edits:
        if edit.name in elements:
            rewrite(editor, elements[edit.name], edit)
        else:
            added += new_lines(edit)

    editor.append(parent, added, default_indent)
    return editor.result()


def edit_binary(file, edits, new_value):
    """`new_value` takes an entry's value, or None if it's new, and its edit."""
    values = load_plist(file)
    changed = {edit.name: new_value(values.get(edit.name), edit) for edit in edits}
    return plistlib.dumps({**values, **changed}, fmt=plistlib.FMT_BINARY, sort_keys=False)


def index_plist(root):
    parent = top_dict(root)
    return parent, dict(keyed_elements(parent))


def replace_forms(editor, elements, forms):
    for form in forms:
        editor.replace(elements[form.quantity], xml_text(form.text))


def empty_plural(rule):
    return {FORMAT_KEY: rule.format, rule.variable: {TYPE_KEY: PLURAL_TYPE, SIZE_KEY: rule.size}}


def edited_plural(current, edit):
    """Returns a copy, since two keys of a binary property list can refer to one dictionary."""
    plural, variable = current or empty_plural(edit.rule), edit.rule.variable
    return {**plural, variable: {**plural[variable], **{form.quantity: form.text for form in edit.forms}}}


def plist_lines(key, value, depth=0):
    """Returns the XML for a string or a dictionary, as XmlEditor.append takes it."""
    key_line = (depth, f"<key>{xml_text(key)}</key>")
    if isinstance(value, str):
        return [key_line, (depth, f"<string>{xml_text(value)}</string>")]

    inside = [line for field in value.items() for line in plist_lines(*field, depth + 1)]
    return [key_line, (depth, "<dict>"), *inside, (depth, "</dict>")]


def needs_formatted_false(text):
    """Android's build refuses "5% or 10%" unless it's told that those aren't placeholders.

    Any % that's neither doubled nor numbered counts, even the one in "%s". That's safe because every text here comes
    from Message.written_for, which numbers all of its placeholders, as in "%1$s".
    """
    return re.search(r"%(?![0-9]+\$)", text.replace("%%", "")) is not None


def xml_text(text):
    """A parser would read a bare carriage return as a line feed."""
    return escape(text, {"\r": "&#13;"})


def parse_xml(file):
    builder = ElementTree.TreeBuilder(insert_comments=True)
    return ElementTree.fromstring(file, ElementTree.XMLParser(target=builder))


def is_string_resource(element):
    is_string = element.tag == "string" or (element.tag == "item" and element.get("type") == "string")
    return is_string and "name" in element.attrib


def is_translatable(element):
    return element.get("translatable") != "false"


def items_of(plurals):
    return [Form(item.get("quantity", ""), text_of(item), shape_of(item)) for item in plurals.findall("item")]


def elements_of(parent):
    return [child for child in parent if child.tag is not ElementTree.Comment]


def keyed_elements(dictionary):
    inside = elements_of(dictionary)
    return [(text_of(key), value) for key, value in zip(inside[::2], inside[1::2], strict=True)]


def text_of(element):
    if element.tag is ElementTree.Comment:
        return ""
    return (element.text or "") + "".join(text_of(child) + (child.tail or "") for child in element)


def shape_of(element):
    inside = {inner.tag for child in element for inner in child.iter()}
    if not inside:
        return Shape.plain
    return Shape.annotated if inside <= {ElementTree.Comment, XLIFF_NOTE} else Shape.other


class RecordingDict(dict):
    """Keeps every entry that plistlib reads, where a dict would hide a repeated key."""

    def __init__(self):
        super().__init__()
        self.entries = []

    def __setitem__(self, key, value):
        if not isinstance(key, str):
            raise ValueError("it has a key that isn't a string")
        super().__setitem__(key, value)
        self.entries.append((key, value))


def is_binary(file):
    return file.startswith(b"bplist00")


def load_plist(file):
    fmt = plistlib.FMT_BINARY if is_binary(file) else plistlib.FMT_XML
    try:
        root = plistlib.loads(file, fmt=fmt, dict_type=RecordingDict)
    except (expat.ExpatError, plistlib.InvalidFileException) as error:
        raise ValueError(f"it isn't an XML or binary property list ({error})") from error

    if not isinstance(root, dict):
        raise ValueError("it isn't a property list that holds a dictionary")
    return root


def top_dict(root):
    inside = elements_of(root)
    if root.tag != "plist" or [child.tag for child in inside] != ["dict"]:
        raise ValueError("it isn't a property list that holds one dictionary")
    return inside[0]
