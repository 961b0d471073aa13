// The master manual, read once and then cut for each order.
import ./book { Book, Remark, is_read_from, names_type }
import ./choices { Choice, are_the_choices, find_choices }
import ./citations {
  Citation, Entries, are_the_citations, are_the_entries, find_citations, find_entries,
}
import ./columns { find_misplaced_cells, plain_cells_keep_places }
import ./conditions { Option }
import ./containers { Contents, are_the_contents, find_contents }
import ./fixed_numbers { find_fixed_numbers }
import ./mentions { Mention, are_the_mentions, find_mentions, links_to_step }
import ./references {
  Reference, are_the_references, find_references, has_one_destination, ids_are_unique,
  named_ids_exist,
}
import ./safeguards { Safeguards, are_the_safeguards, find_safeguards }
import ./substance { are_the_statements, find_statements, find_substance, says_uncut }
import ./tables { Cell, are_the_cells, find_cells }
import ./xml_reader { XmlReader }

pub type Master {
  pub readonly book: Book,
  pub readonly references: List<Reference>,
  pub readonly entries: Entries,
  pub readonly citations: List<Citation>,
  pub readonly safeguards: Safeguards,
  pub readonly choices: List<Choice>,
  pub readonly cells: List<Cell>,
  pub readonly contents: Contents,
  pub readonly mentions: Map<Size, Mention>,
  pub readonly fixed_numbers: List<Remark>,
  pub readonly named_types: Map<Option, Set<Text>>,
  pub readonly statements: List<Bool>,  // these three are for each passage, before any cut
  pub readonly has_substance: List<Bool>,
  pub readonly has_words: List<Bool>,
}
  claim @has_substance.size == @book.passages.size and @has_words.size == @book.passages.size
  claim every at, has_any in @has_substance {
    has_any == says_uncut(@book.passages, :words_or_signs, at)
  }
  claim every at, has_any in @has_words { has_any == says_uncut(@book.passages, :words, at) }
  claim are_the_statements(@book.passages, @statements)
  claim are_the_references(@book.passages, @references)
  claim ids_are_unique(@book.passages) and named_ids_exist(@book.passages)
  claim every passage in @book.passages { has_one_destination(passage) }
  claim are_the_entries(@book.passages, @entries) and are_the_citations(@book.passages, @citations)
  claim are_the_choices(@book.passages, @choices)
  claim are_the_cells(@book.passages, @cells)
  claim plain_cells_keep_places(@book.passages)
  claim are_the_contents(@book.passages, @contents)
  claim every option: Option {
    @named_types.get(option) is some(named)
      and every name: Text { named.has(name) == names_type(@book.passages, option, name) }
  }
  claim are_the_mentions(@book.passages, @mentions)
  claim are_the_safeguards(@book.passages, @safeguards)

// So the step whose number a link prints is the only one that a reader could take it to mean.
pub proof fn a_link_has_one_step(master: Master, link: Size, first: Size, second: Size) {
  require links_to_step(master.book.passages, link, first),
    links_to_step(master.book.passages, link, second)
  claim first == second
}

pub data BadMaster { flaws: List<Remark> }

pub fn Master.parse(source: [u8]) -> Master {
  claim if succeeds {
    any XmlReader.parse(given) returned parsed {
      given == source and is_read_from(result.book, parsed)
    }
  }

  parsed = XmlReader.parse(source) catch e {
    fail BadMaster { flaws: [Remark { line: e.line, message: e.message }] }
  }

  var flaws = List<Remark>()
  book = Book.from_xml(parsed, edit flaws)
  references = find_references(book, edit flaws)
  choices = find_choices(book, edit flaws)
  flaws.append(find_misplaced_cells(book, choices))
  if not flaws.is_empty() { fail BadMaster { flaws: flaws.sorted_by(flaw => flaw.line) } }

  entries = find_entries(book)
  citations = find_citations(book, entries)
  safeguards = find_safeguards(book, references, citations)
  cells = find_cells(book)
  contents = find_contents(book)
  statements = find_statements(book)
  uncut = List.filled(book.passages.size, true)
  has_substance = find_substance(book, statements, uncut, :words_or_signs)
  has_words = find_substance(book, statements, uncut, :words)
  mentions = find_mentions(book, references)
  fixed_numbers = find_fixed_numbers(book, references, mentions)
  var named_types = Map<Option, Set<Text>>()
  for option in Option.all { named_types[option] = book.named_types(option) }
  Master {
    book,
    references,
    entries,
    citations,
    safeguards,
    choices,
    cells,
    contents,
    mentions,
    fixed_numbers,
    named_types,
    statements,
    has_substance,
    has_words,
  }
}
