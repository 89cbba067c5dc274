// Tries new records out: reads them back into the zone, and compares each address's result.
//
// Each replacement can be right and the whole still be wrong, since publishing a name stops a
// wildcard from covering it and the names below it.
import ./addresses { Family, Span }
import ./dns { Zone }
import ./matches { max_lookups }
import ./policies { Policy }
import ./reading { holds }
import ./receiver { Outcome, Rules }
import ./senders { is_sender }

// Returns the policies that the domain would lead to with these lines of a zone file published.
pub fn published(zone: Zone, domain: Str, lines: [Text]) -> List<Policy>? {
  printed = dns.parse(lines.join("\n")) catch _ { return none }
  policies.gather(zone.with_texts_of(printed), domain) catch _ { return none }
}

// The budgets are spelled out, so that the claims don't take them from the code. As the old result
// isn't out of lookups, no larger budget would change it (promises.stet).
spec fn agree_at(
  before: [Policy],
  after: [Policy],
  family: Family,
  ip: Int,
  skips_unsupported: Bool,
) -> Bool {
  was = reading.answer(before, Rules { budget: 100, skips_unsupported }, family, ip).outcome
  now = reading.answer(after, Rules { budget: 10, skips_unsupported }, family, ip).outcome
  now == was and was is not :out_of_lookups
}

pub spec fn agree(before: [Policy], after: [Policy]) -> Bool {
  every family: Family {
    every ip: i128 {
      if is_sender(family, ip) {
        agree_at(before, after, family, ip, false) and agree_at(before, after, family, ip, true)
      }
    }
  }
}

// Says whether each sender in the span gets this outcome within the budget.
fn all_get(after: [Policy], span: Span, skips_unsupported: Bool, outcome: Outcome) -> Bool {
  claim every ip: i128 {
    if result and holds(span, span.family, ip) and is_sender(span.family, ip) {
      reading.answer(after, Rules { budget: 10, skips_unsupported }, span.family, ip).outcome
          == outcome
        and outcome is not :out_of_lookups
    }
  }

  // No sender is checked under an IPv4-mapped address.
  receiver.trace(after, Rules { skips_unsupported }, span).all(part => {
    part.span.is_mapped() or (part.verdict.outcome == outcome and outcome is not :out_of_lookups)
  })
}

fn agree_on(before: [Policy], after: [Policy], family: Family, skips_unsupported: Bool) -> Bool {
  claim every ip: i128 {
    if result and is_sender(family, ip) { agree_at(before, after, family, ip, skips_unsupported) }
  }

  ranges =
    receiver.trace(before, Rules { budget: max_lookups, skips_unsupported }, family.everything())
  for range in ranges {
    if not all_get(after, range.span, skips_unsupported, range.verdict.outcome) { return false }
  }

  true
}

// Says whether the new policies give every sender, within the budget, its result under the old
// ones. That goes for what lies past an unsupported term too.
pub fn keeps_results(before: [Policy], after: [Policy]) -> Bool {
  claim if result { agree(before, after) }

  Family.all.all(family => [false, true].all(skips => agree_on(before, after, family, skips)))
}
