// Checks that citation.stet and legacy/derivation_table.py accept the same canonical citations. If
// only Python took one, its rows could never be looked up. If only Stet did, a good table would be
// refused.
import exec
import io
import json { Json }
import /src/citation { Citation }

const older_module: [u8] = embed "../legacy/derivation_table.py"
const loader: [u8] = embed "canonical_loader.py"

// Whether a row can hold a text, exactly as it's written.
data Verdict is Json { as_section: Bool, as_source: Bool }

fn python_verdicts(texts: List<Text>) -> List<Verdict> {
  io.save("derivation_table.py", older_module)
  io.save("loader.py", loader)
  io.save("texts.json", json.encode(texts))
  json.decode<List<Verdict>>(exec.output("python3 loader.py", timeout: 5m))
}

// Every text of at most `max_size` of the pieces.
fn texts_of(pieces: [Str], max_size: Int) -> List<Text> {
  if max_size == 0 { return [""] }
  [""] + texts_of(pieces, max_size - 1).flat_map(start => pieces.map(piece => "{start}{piece}"))
}

// One citation, with each character put in at each place, or in place of each of its own.
fn near_misses() -> List<Text> {
  // Unicode takes most of these for digits, letters, spaces or dashes.
  others = "§éΩª²٣２\u{85}\u{a0}\u{202f}\u{2028}\u{feff}–\u{212a}".char_list()
  characters = List.filled_by(128, code => Char(u8(code))) + others
  sample = "123 § 456(abc)(d)".char_list().map(one => "{one}")
  var texts = List<Text>()
  for at in 0..=sample.size {
    for replaced in 0..=min(1, sample.size - at) {
      (head, tail) = (sample[..at].join(""), sample[at + replaced..].join(""))
      texts.append(characters.map(one => "{head}{one}{tail}"))
    }
  }

  texts
}

fn main() -> u8 {
  numbers = texts_of(["1", "a", "Z", ".", "-", " "], 4)
  texts = numbers.map(title => "{title} § 1")
    + numbers.map(section => "1 § {section}")
    + texts_of(["(", ")", ")(", "a", "1", "-"], 5).map(subsection => "1 § 1{subsection}")
    + texts_of(["1", " ", "§", " § ", "(a)"], 5)
    + near_misses()

  verdicts = python_verdicts(texts)
  for at, text in texts {
    is_canonical = Citation.read_canonical(text) is not none
    if verdicts[at] != Verdict { as_section: is_canonical, as_source: is_canonical } {
      return io.report(1, "they differ on {text}, for which Stet says {is_canonical}")
    }
  }

  0
}
