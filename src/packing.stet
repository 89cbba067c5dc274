// Packs terms into as many records as they need, each of which redirects to the next.
import ./dns { Zone }
import ./flat_terms { Term }
import ./names { Name }
import ./spf

const max_record_size = 450

pub data Record { name: Text, text: Text }

// `stranded` is the first term that's stuck at home and yet isn't there.
pub data Packed { records: List<Record> = [], stranded: Text? = none }

// No record can hold this term along with what has to follow it.
pub data TooLong { term: Text }

fn text_at(term: Term, name: Str) -> Text {
  if term.mobility is :needs_name(home) and home != name {
    spf.with_domain(term.text, home)
  } else {
    term.text
  }
}

fn is_stranded_at(term: Term, name: Str) -> Bool { term.mobility is :stuck(home) and home != name }

// Returns a record's text with as many of the terms as fit in `room` bytes, and how many that is.
fn fill(name: Str, terms: [read Term], room: Int) -> (Text, Size) {
  claim result.1 <= terms.size
  claim if result.1 == 0 { result.0 == "v=spf1" } else { result.0.size <= room }

  var text = "v=spf1"
  for count, term in terms {
    written = text_at(term, name)
    if text.size + 1 + written.size > room { return (text, count) }
    text.add(" {written}")
  }

  (text, terms.size)
}

fn Packed.add(edit self, name: Str, text: Str, terms: [read Term]) {
  @records.push(Record { name, text })
  if @stranded is none {
    @stranded = terms.first_where(term => is_stranded_at(term, name))?.text
  }
}

// The first record is the domain's, and the others get names that the zone doesn't have.
pub fn pack(zone: Zone, domain: Str, terms: [read Term]) -> Packed {
  claim if succeeds {
    every record in result.records { record.text.size <= 450 }
  }

  var packed = Packed {}, name: Text = domain, rest = terms, number = 0
  loop {
    (whole, whole_count) = fill(name, rest, max_record_size)
    if whole_count == rest.size {
      packed.add(name, whole, rest)
      return packed
    }

    number += 1
    while zone.has_name(Name.of("_flat{number}.{domain}")) { number += 1 }
    next_name = "_flat{number}.{domain}"
    link = " redirect={next_name}"
    (text, count) = fill(name, rest, max_record_size - link.size)

    // A later record would have no more room.
    if count == 0 { fail TooLong { term: rest[0].text } }
    packed.add(name, text + link, rest[..count])
    name = next_name
    rest = rest[count..]
  }
}
