// Looks up the hosts of an `a` or `mx` term, and notes what's odd about the answers.
import ./addresses { Family, Span }
import ./dns { Zone }
import ./names { Name }
import ./spf { Hosts }

// Something that changes no result here, but that a policy's owner should look at.
pub type Trouble =
  | no_address(Name)
  | no_mail_host(Name)
  | alias_loop(dns.AliasLoop)     // at the term's own name, or at a mail host's
  | many_hosts(Name, count: Int)  // more than an mx may have
  | mapped(Span)                  // only ip4 and A can match such a sender (RFC 7208, section 5)

// What DNS says about an `a` or `mx` term. Only `networks` has a part in any result.
pub data HostLookup {
  is_nameless: Bool,  // the term has no name, and so is about its policy's domain
  networks: List<Span> = [],
  empty_for: List<Family> = [],  // the senders for whom the term's own name has nothing
  troubles: List<Trouble> = [],  // in the order that they're met
}

// This is from RFC 7208, section 4.6.4.
const max_mail_hosts = 10

pub fn Trouble.message(self) -> Text {
  match self {
    :no_address(name) => "{name} has no A or AAAA record in the file"
    :no_mail_host(name) => "{name} has no mail host in the file"
    :alias_loop(found) => found.message()
    :many_hosts(name, count) =>
      "{name} has {count} mail hosts, and receivers may reject more than {max_mail_hosts}"
    :mapped(network) =>
      "{network.describe()} matches nobody, because receivers check an IPv4-mapped address as IPv4"
  }
}

// For an `a` or `mx` term, finding nothing only means no match.
fn HostLookup.ask(edit self, zone: Zone, name: Name, question: dns.Question) -> dns.Records {
  zone.look_up(name, question) catch found {
    @troubles.push(:alias_loop(found))
    dns.Records {}
  }
}

// Adds the networks around a host's addresses, and returns the families that it has no record of.
fn HostLookup.add_host(edit self, zone: Zone, host: Name, hosts: Hosts) -> List<Family> {
  found = @ask(zone, host, :addresses).addresses
  if found.is_empty() { @troubles.push(:no_address(host)) }
  networks = found.map(address => {
    Span.around(address, if address is :v4(_) { hosts.v4_prefix } else { hosts.v6_prefix })
  })

  for network in networks {
    if network.is_mapped() { @troubles.push(:mapped(network)) } else { @networks.push(network) }
  }

  // A record that matches nobody is still found.
  Family.all.filter(family => networks.all(network => network.family != family))
}

// In these two, `own_domain` is the one whose policy has the term.
pub fn look_up_a(zone: Zone, hosts: Hosts, own_domain: Str) -> HostLookup {
  var lookup = HostLookup { is_nameless: hosts.domain is none }
  lookup.empty_for = lookup.add_host(zone, Name.of(hosts.domain else own_domain), hosts)
  lookup
}

pub fn look_up_mx(zone: Zone, hosts: Hosts, own_domain: Str) -> HostLookup {
  var lookup = HostLookup { is_nameless: hosts.domain is none }
  name = Name.of(hosts.domain else own_domain)
  found = lookup.ask(zone, name, :mail_hosts).mail_hosts
  if found.is_empty() {
    lookup.empty_for = Family.all
    lookup.troubles.push(:no_mail_host(name))
  }

  if found.size > max_mail_hosts { lookup.troubles.push(:many_hosts(name, found.size)) }
  for host in found { _ = lookup.add_host(zone, host, hosts) }
  lookup
}
