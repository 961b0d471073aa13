"""The Python side of xml_reader.stet."""
import itertools
import re
from html.entities import html5
from xml.etree import ElementTree
from xml.parsers import expat

from stet import Attribute, Content, Doctype, Element, LineStart, Malformed, Name, Node, Parsed

XML_NAMESPACE = "http://www.w3.org/XML/1998/namespace"
XMLNS_NAMESPACE = "http://www.w3.org/2000/xmlns/"

# DocBook 4's DTD declares names such as &mdash;, but ElementTree doesn't read DTDs. HTML has the same names.
CHARACTER_ENTITIES = {name[:-1]: text for name, text in html5.items() if name.endswith(";")}


class NodeCollector:
    """A target for ElementTree's parser. Unlike its TreeBuilder, this keeps line numbers and namespace prefixes."""

    def __init__(self):
        self.line = 1
        self.nodes = []
        self.declared_doctype = None
        self.open_positions = [None]
        self.scopes = [{"xml": XML_NAMESPACE}]
        self.new_prefixes = {}
        self.text_pieces = []
        self.text_size = 0
        self.text_line = 1
        self.later_lines = []

    def doctype(self, name, public_id, system_id):
        if system_id is not None:
            self.declared_doctype = Doctype(name, public_id, system_id)

    def start_ns(self, prefix, namespace):
        self.new_prefixes[prefix] = namespace

    def start(self, tag, attributes):
        self.end_text()
        self.scopes.append(self.scopes[-1] | self.new_prefixes)
        listed = [declaration(prefix, namespace) for prefix, namespace in self.new_prefixes.items()]
        listed += [Attribute(self.name_of(name, needs_prefix=True), value) for name, value in attributes.items()]
        self.new_prefixes = {}
        self.add(self.line, Content.element(Element(self.name_of(tag, needs_prefix=False), listed)))
        self.open_positions.append(len(self.nodes) - 1)

    def end(self, _tag):
        self.end_text()
        self.open_positions.pop()
        self.scopes.pop()

    def data(self, text):
        if not self.text_pieces:
            self.text_line = self.line
        elif self.line != (self.later_lines[-1].line if self.later_lines else self.text_line):
            self.later_lines.append(LineStart(self.text_size, self.line))
        self.text_pieces.append(text)
        self.text_size += len(text.encode())

    def comment(self, _text):
        """Without this, ElementTree takes a piece of a long comment for an entity, if it starts with "&"."""

    def pi(self, target, text):
        if self.open_positions[-1] is not None:
            self.end_text()
            self.add(self.line, Content.instruction(f"{target} {text}" if text else target))

    def close(self):
        return Parsed(self.declared_doctype, self.nodes)

    def add(self, line, content, later_lines=()):
        self.nodes.append(Node(self.open_positions[-1], line, later_lines, content))

    def end_text(self):
        if self.text_pieces:
            self.add(self.text_line, Content.text("".join(self.text_pieces)), tuple(self.later_lines))
            self.text_pieces = []
            self.text_size = 0
            self.later_lines = []

    def name_of(self, expanded, needs_prefix):
        """Turns ElementTree's "{namespace}local" back into a name with a prefix that's in scope."""
        if not expanded.startswith("{"):
            return Name(expanded, "", expanded)
        namespace, _, local = expanded[1:].rpartition("}")
        scope = self.scopes[-1]
        if not needs_prefix and scope.get("") == namespace:
            return Name(local, namespace, local)
        prefix = next(prefix for prefix, bound in scope.items() if prefix and bound == namespace)
        return Name(f"{prefix}:{local}", namespace, local)


def declaration(prefix, namespace):
    written = f"xmlns:{prefix}" if prefix else "xmlns"
    return Attribute(Name(written, XMLNS_NAMESPACE, prefix), namespace)


class EntityChecker:
    """Finds the entities that ElementTree would lose without a word.

    It doesn't read one that's in another file, and it skips all the declarations after a parameter entity. If there's
    a DTD, it drops an unknown entity from an attribute.
    """

    def __init__(self):
        self.values = dict.fromkeys(["amp", "lt", "gt", "quot", "apos"], "")
        self.flaws = []  # Raising one at once would crash expat, if it's partway through a token.
        self.pieces = []
        self.line = 1
        self.parser = expat.ParserCreate()
        self.parser.EntityDeclHandler = self.declare
        self.parser.DefaultHandlerExpand = self.add_piece

        # That leaves only tags and declarations for add_piece.
        for kind in ["CharacterData", "Comment", "ProcessingInstruction", "SkippedEntity"]:
            setattr(self.parser, f"{kind}Handler", lambda *_: None)

    def check(self, source):
        self.parser.Parse(source, True)
        self.end_markup()
        if self.flaws:
            raise self.flaws[0]

    def declare(self, name, is_parameter, value, *_):
        self.end_markup()
        if value is None:
            self.flaws.append(Malformed(self.parser.CurrentLineNumber, f"the entity {name} is in another file"))
        elif not is_parameter:
            self.values[name] = value

    def add_piece(self, piece):
        """A declaration comes a word at a time, and a long tag that isn't in UTF-8 comes in pieces too."""
        if piece.startswith("<"):
            self.end_markup()
            self.line = self.parser.CurrentLineNumber
        elif re.fullmatch(r"%[\w.:-]+;", piece):
            self.flaws.append(Malformed(self.parser.CurrentLineNumber, f"the parameter entity {piece} isn't supported"))
        self.pieces.append(piece)

    def end_markup(self):
        markup = "".join(self.pieces)
        self.pieces = []
        names = entity_names(markup) if re.match(r"<[^!?/]|<!ATTLIST", markup) else []
        for name in names:
            if name not in self.values:
                self.flaws.append(Malformed(self.line, f"undefined entity &{name}; in an attribute"))
                return
            names.extend(inner for inner in entity_names(self.values[name]) if inner not in names)


def entity_names(markup):
    return re.findall(r"&([^#;]+);", markup)


def split_by_line(source):
    """Cuts the source between tokens, so that all those in a piece start on one line. Returns (line, piece) pairs."""
    parser = expat.ParserCreate()
    offsets = {1: 0}
    parser.DefaultHandler = lambda _: offsets.setdefault(parser.CurrentLineNumber, parser.CurrentByteIndex)
    parser.Parse(source, True)
    bounds = itertools.pairwise([*offsets.values(), len(source)])
    return [(line, source[start:end]) for line, (start, end) in zip(offsets, bounds)]


def collect_nodes(source):
    collector = NodeCollector()
    parser = ElementTree.XMLParser(target=collector)
    parser.entity.update(CHARACTER_ENTITIES)

    # The parser doesn't say where it is, so it gets a line at a time.
    for collector.line, piece in split_by_line(source):
        parser.feed(piece)
        if hasattr(parser, "flush"):  # Since 3.11.9, it may otherwise put off parsing a line.
            parser.flush()
    return parser.close()


def parse(source):
    source = bytes(source)
    try:
        EntityChecker().check(source)
        return collect_nodes(source)
    except expat.ExpatError as error:
        raise Malformed(error.lineno, expat.ErrorString(error.code)) from None
    except ElementTree.ParseError as error:
        raise Malformed(error.position[0], error.msg.rpartition(": line ")[0]) from None
    except (LookupError, ValueError) as error:  # The declaration names an encoding that can't be read.
        raise Malformed(1, str(error)) from None
