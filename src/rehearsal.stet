// Tries new records out: reads them back into the zone, and compares each address's result.
//
// Each replacement can be right and the whole still be wrong, since publishing a name stops a
// wildcard from covering it and the names below it.
import ./addresses { Family }
import ./dns { Zone }
import ./matches { max_lookups }
import ./policies { Policy }
import ./receiver { Rules }

// Returns the policies that the domain would lead to with these lines of a zone file published.
pub fn published(zone: Zone, domain: Str, lines: [Text]) -> List<Policy>? {
  printed = dns.parse(lines.join("\n")) catch _ { return none }
  policies.gather(zone.with_texts_of(printed), domain) catch _ { return none }
}

fn agree_on(before: [Policy], after: [Policy], family: Family, skips_unsupported: Bool) -> Bool {
  unlimited = Rules { budget: max_lookups, skips_unsupported }
  for range in receiver.trace(before, unlimited, family.everything()) {
    for part in receiver.trace(after, Rules { skips_unsupported }, range.span) {
      // No sender is checked under an IPv4-mapped address.
      if part.span.is_mapped() { continue }
      outcome = part.verdict.outcome
      if outcome != range.verdict.outcome or outcome is :out_of_lookups { return false }
    }
  }

  true
}

// Says whether the new policies give every sender, within the budget, its result under the old
// ones. That goes for what lies past an unsupported term too.
pub fn keeps_results(before: [Policy], after: [Policy]) -> Bool {
  Family.all.all(family => [false, true].all(skips => agree_on(before, after, family, skips)))
}
