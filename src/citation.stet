// Reads a citation into its title, section and subsection, and prints its canonical form.

// A title or section number, such as 42, 17-A, 2000e-2 or 10.04.
pub type Number = Text where is_number(it)

// Labels in parentheses, such as (a)(1). It's empty if the whole section is cited.
pub type Subsection = Text where is_subsection(it)

pub data Citation { title: Number, section: Number, subsection: Subsection = "" }

Citation is Shown {
  fn text(self) -> Text { "{@title} § {@section}{@subsection}" }
}

// Returns the provision that this one is directly part of, or none for a whole section.
pub fn Citation.enclosing(self) -> Citation? {
  claim (result is none) == @subsection.is_empty()

  // Just the last label is dropped.
  claim if result is some(outer) {
    @is_inside(outer) and not @subsection[outer.subsection.size + 1..].has('(')
  }

  (outer, some(_)) = @subsection.cut_last('(') else return none
  Citation { ..self, subsection: outer }
}

// 1 § 1(b)(2) is inside 1 § 1 and 1 § 1(b), but 1 § 10(b) is inside neither.
pub spec fn Citation.is_inside(self, outer: Citation) -> Bool {
  @title == outer.title
    and @section == outer.section
    and (outer.subsection + "(").is_prefix_of(@subsection)
}

// The words that may come before a title, and between it and the section, in lower case.
const title_words: List<Text> = ["title", "tit."]
const code_words: List<Text> = ["u.s.c.", "u.s.c", "usc"]
const section_words: List<Text> = ["§", "section", "sec.", "sec", "s."]

// Reads a citation as people write it, such as "42 U.S.C. §1983 (a)" or "Title 42, section 1983".
pub fn Citation.read(text: Str) -> Citation? {
  Citation.read_canonical(text) else Citation.read_canonical(try respell(text))
}

// Reads only the form that's printed, such as "42 § 1983(a)".
pub fn Citation.read_canonical(text: Str) -> Citation? {
  claim if result is some(citation) { citation.text() == text }

  (title, rest) = text.cut(' ')
  provision = try (try rest).strip_prefix("§ ")
  section_end = provision.bytes.find_or_end('(')
  Citation {
    title: try Number.of(title),
    section: try Number.of(provision[..section_end]),
    subsection: try Subsection.of(provision[section_end..]),
  }
}

pub proof fn printed_citation_reads_back(citation: Citation) {
  claim Citation.read(citation.text()) == citation
}

// Gives a citation the canonical form's words and spacing, without checking its numbers.
fn respell(text: Str) -> Text? {
  // Text that's pasted from a published code has no-break spaces, and en dashes in its numbers.
  plain = text.replace("\u{a0}", " ").replace("\u{202f}", " ").replace("–", "-").trim()

  // The notes have to go first, while a parenthesis still has the spacing that it was given.
  undated = try without_date_notes(plain)
  spaced = undated.trim_suffix(".").replace("§", " § ").replace("(", " (")
  words = spaced.words().list()

  from_title = skip_word(words, title_words)
  title = (try from_title.first()).trim_suffix(",")
  from_section = skip_word(skip_word(from_title[1..], code_words), section_words)
  section = try from_section.first()
  labels = from_section[1..]
  if not labels.all(label => label.starts_with("(")) { return none }
  "{title} § {section}{labels.join("")}"
}

// Leaves out the date notes that end the text. Returns none if other text follows a note.
fn without_date_notes(text: Str) -> Str? {
  var rest = text
  while before_date_note(rest) is some(before) { rest = before }
  if rest.split_inclusive(')').any(part => before_date_note(part) is not none) { return none }
  rest
}

// If the text ends in a date note, with or without a period, returns what comes before it. A date
// note is a parenthesis that follows a space, and whose last word is four digits: (West 2020).
fn before_date_note(text: Str) -> Str? {
  unclosed = try text.trim_suffix(".").trim_end().strip_suffix(")")
  opening = try find_open_parenthesis(unclosed)
  follows_space = opening > 0 and unclosed[opening - 1].is_space()
  last_word = try unclosed[opening + 1..].words().last()
  if follows_space and is_year(last_word) { unclosed[..opening].trim_end() } else { none }
}

// Finds the last "(" that the text doesn't close.
fn find_open_parenthesis(text: Str) -> Int? {
  var depth = 0
  for at, byte in reverse text.bytes {
    match byte {
      ')' => depth += 1
      '(' if depth == 0 => return at
      '(' => depth -= 1
      else => {}
    }
  }

  none
}

fn is_year(word: Str) -> Bool { word.size == 4 and word.bytes.all(byte => byte.is_digit()) }

// Leaves out the first word if it's one of `optional`.
fn skip_word(words: [Str], optional: [Text]) -> [Str] {
  from words

  if words.first() is some(word) and optional.has(word.lower_ascii()) { words[1..] } else { words }
}

fn is_alphanumeric(byte: u8) -> Bool { byte.is_digit() or byte.is_letter() }

fn is_number(text: Str) -> Bool {
  text.size > 0
    and text[0].is_digit()
    and is_alphanumeric(text[text.size - 1])
    and text.bytes.all(byte => is_alphanumeric(byte) or byte is '.' | '-')
}

fn is_subsection(text: Str) -> Bool {
  if text.is_empty() { return true }
  text.starts_with("(")
    and text.ends_with(")")
    and text[1..text.size - 1].split_text(")(").all(label => is_label(label))
}

fn is_label(text: Str) -> Bool {
  text.size > 0
    and is_alphanumeric(text[0])
    and text.bytes.all(byte => is_alphanumeric(byte) or byte is '.' | '-')
}
