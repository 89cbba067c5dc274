// Publishes flattened records as a DNS host would, for each way that a domain can get its policy.
import ./dns
import ./fixtures
import ./flatten
import ./rehearsal

const domain = "n.d.test"

table Owner | text: Str {
  own       | "n.d.test"
  wildcard  | "*.d.test"
  near      | "near.test"
  far       | "far.test"
}

data Holdings { has_policy: Bool, has_address: Bool, has_mail_host: Bool, alias: Owner? }

// Each owner has its own addresses, so it shows whose records an `a` or `mx` has found.
fn Holdings.text(self, owner: Owner) -> Text {
  name = owner.text
  var text = "m{Int(owner)}.test A 198.51.100.{Int(owner)}\n"
  if @has_policy { text.add("{name} TXT \"v=spf1 a mx include:b.test -all\"\n") }
  if @has_address { text.add("{name} A 192.0.2.{Int(owner)}\n") }
  if @has_mail_host { text.add("{name} MX 1 m{Int(owner)}.test\n") }
  if @alias is some(target) { text.add("{name} CNAME {target.text}\n") }
  text
}

fn zone_file(holdings: [Holdings]) -> Text {
  Owner.all.map(owner => holdings[Int(owner)].text(owner)).join("")
    + fixtures.zone_file(["b.test {"a ".repeat(9)}-all", "b.test A 203.0.113.1"])
}

test "published records change no result, however the domain came by its policy" (
  holdings: [Holdings; 4],
) {
  file = zone_file(holdings)
  before = fixtures.policies_in(file, domain) catch _ { return }
  made = flatten.flatten(dns.parse(file), before, [], :as_read).report(domain)
  own = holdings[0]
  if made.status is not :sound {
    expect not own.has_policy
    return
  }

  // A CNAME has to make way for the TXT, unless this host already allows both.
  var left = holdings
  left[0] = Holdings {
    ..own,
    has_policy: false,
    alias: if own.has_policy { own.alias } else { none },
  }

  after = fixtures.policies_in(zone_file(left) + made.lines.join("\n"), domain)
  expect rehearsal.keeps_results(before, after)
}
