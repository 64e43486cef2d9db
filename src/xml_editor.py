"""Changes a few elements of an XML file and keeps every other byte.

Writing the tree back with ElementTree or plistlib would lose comments, quoting and layout, and bury a one-word change
in a diff of the whole file.
"""
import codecs
import re
from xml.etree import ElementTree
from xml.parsers import expat

START_TAG = re.compile(rb"""<(?P<name>[^\s/>]+)(?P<attributes>(?:[^"'/>]|"[^"]*"|'[^']*')*)(?P<is_empty>/?)>""")
ATTRIBUTE = re.compile(rb"""\s+(?P<name>[^\s=]+)\s*=\s*(?:"[^"]*"|'[^']*')""")
DECLARED_ENCODING = re.compile(rb"""<\?xml[^>]*\sencoding\s*=\s*["']([^"']+)""")


class XmlEditor:
    """Collects changes to the elements of `root`, which is ElementTree's reading of `file`."""

    def __init__(self, file, root):
        self.encoding = encoding_of(file)
        self.source = file.decode(self.encoding).encode()
        self.newline = b"\r\n" if b"\r\n" in self.source else b"\n"
        elements = (element for element in root.iter() if element.tag is not ElementTree.Comment)
        self.offsets = dict(zip(elements, tag_offsets(self.source), strict=True))
        self.splices = []

    def replace(self, element, contents):
        """Gives an element new contents, which are XML."""
        tag, end = self.locate(element)
        self.splice_contents(tag, tag.end(), end, self.encoded(contents))

    def set_attribute(self, element, name, value):
        tag, _ = self.locate(element)
        start = end = tag.end("attributes")
        for attribute in ATTRIBUTE.finditer(self.source, *tag.span("attributes")):
            if attribute["name"] == name.encode():
                start, end = attribute.span()
        self.splices.append((start, end, f' {name}="{value}"'.encode()))

    def append(self, parent, lines, default_indent):
        """Adds lines at the end of the parent. Each is a depth, 0 for a child, and XML. Call it once for a parent."""
        if not lines:
            return

        tag, end = self.locate(parent)
        contents = self.source[tag.end() : end]
        first_indent = re.match(rb"\s*\n([ \t]*)<", contents)
        indent = first_indent[1].decode() if first_indent else default_indent
        before_parent = self.source[self.source.rfind(b"\n", 0, tag.start()) + 1 : tag.start()]
        step = indent.removeprefix(before_parent.decode())
        added = self.encoded("".join(f"\n{indent}{step * depth}{xml}" for depth, xml in lines))
        at = tag.end() + len(contents.rstrip())
        self.splice_contents(tag, at, at, added if at < end else added + self.newline)

    def result(self):
        pieces, done = [], 0
        for start, end, replacement in sorted(self.splices, key=lambda splice: splice[:2]):
            pieces += [self.source[done:start], replacement]
            done = end
        pieces.append(self.source[done:])
        return b"".join(pieces).decode().encode(self.encoding, "xmlcharrefreplace")

    def locate(self, element):
        """Returns the element's start tag, and where its contents end."""
        start, end = self.offsets[element]
        tag = START_TAG.match(self.source, start)
        if not tag:
            raise ValueError("an entry that has to change is defined in an XML entity")
        return tag, tag.end() if tag["is_empty"] else end

    def splice_contents(self, tag, start, end, replacement):
        if tag["is_empty"]:
            self.splices.append((tag.start("is_empty"), tag.end(), b">%s</%s>" % (replacement, tag["name"])))
        else:
            self.splices.append((start, end, replacement))

    def encoded(self, xml):
        return xml.encode().replace(b"\n", self.newline)


def encoding_of(file):
    """A byte-order mark is decoded as a character, so that it's written back."""
    if file.startswith((codecs.BOM_UTF16_LE, b"<\0")):
        return "utf-16-le"
    if file.startswith((codecs.BOM_UTF16_BE, b"\0<")):
        return "utf-16-be"
    declared = DECLARED_ENCODING.match(file)
    return declared[1].decode() if declared else "utf-8"


def tag_offsets(source):
    """Returns where each element's start tag and end tag begin, in document order."""
    parser = expat.ParserCreate("utf-8")
    offsets, unclosed = [], []

    def on_start(_name, _attributes):
        offsets.append([parser.CurrentByteIndex])
        unclosed.append(offsets[-1])

    parser.StartElementHandler = on_start
    parser.EndElementHandler = lambda _name: unclosed.pop().append(parser.CurrentByteIndex)
    parser.Parse(source, True)
    return offsets
