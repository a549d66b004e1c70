// Puts a lookup's chains in order: the start's, and then one for each part that's brought in.
import ./chain { Chain }
import ./citation { Citation }
import ./outline { Outline }
import ./parts { Mention, Part, Tally }

// Reads the output from the top as it's laid out. A chain is only added once all of the mentions
// above it have brought in their parts.
pub fn outlines(chain: Chain) -> List<Outline> {
  found = chain.derivations
  var headings = Headings(found.start), laid_out = List<Outline>()
  var mentions: List<Mention> = [Mention { provision: found.start }], read = 0
  loop {
    if mentions.get(read) is some(mention) {
      headings.bring_in(mention.provision, found.brought_in(mention))
      read += 1
    } else {
      heading = headings.in_order.get(laid_out.size) else return laid_out
      outline = Outline.of(chain, heading)
      mentions = outline.lines.filter_map(line => line.step.mention())
      read = 0
      laid_out.push(outline)
    }
  }
}

// The sections that get a chain, each once.
type Headings { in_order: List<Citation>, seen: Set<Citation>, tally: Tally }

fn Headings.new(start: Citation) -> Headings {
  Headings { in_order: [start], seen: Set.of([start]), tally: Tally() }
}

fn Headings.bring_in(edit self, provision: Citation, brought: [Part]) {
  for one in @tally.add(provision, brought).sorted_by(one => one.position) {
    if @seen.add(one.section) { @in_order.push(one.section) }
  }
}
