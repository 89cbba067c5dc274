// Helpers that several modules' tests share.
import ./dns
import ./policies { Policy }

// Writes a zone file from lines such as "a.test include:b.test -all". A line whose second word is
// in capitals is a record of that type, and is kept as it is.
pub fn zone_file(lines: [Text]) -> Text {
  lines
    .map(line => {
      (domain, rest) = line.cut(' ')
      terms = rest else ""
      if terms.get(0) is some('A'..='Z') { "{line}\n" } else { "{domain} TXT \"v=spf1 {terms}\"\n" }
    })
    .join("")
}

// Returns the policies from p0.test on, each of which includes the next one twice. The last one's
// target is left for the caller to add.
pub fn doubled_includes(levels: Int) -> List<Text> {
  List.filled_by(levels, n => "p{n}.test include:p{n + 1}.test include:p{n + 1}.test")
}

pub fn policies_in(file: Str, domain: Str) -> List<Policy> {
  policies.gather(dns.parse(file), domain)
}

// Gathers the policies of the first line's domain.
pub fn policies_of(lines: [Text]) -> List<Policy> {
  policies_in(zone_file(lines), lines[0].cut(' ').0)
}
