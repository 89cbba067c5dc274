// Gathers every policy that a domain leads to, and replaces each term's names with what DNS says
// about them. It follows every include, however many lookups it would take to get there.
import ./addresses { Family, Span }
import ./dns { Zone }
import ./names { Name }
import ./spf { Qualifier }

// What DNS says about an `a` or `mx` term. Only `networks` has a part in any result.
pub data HostLookup {
  is_nameless: Bool = false,  // the term has no name, and so is about its policy's domain
  networks: List<Span> = [],
  empty_for: List<Family> = [],  // the senders for whom the term's own name has nothing
  has_many_hosts: Bool = false,  // more than an mx may have
  has_alias_loop: Bool = false,  // at the term's own name, or at a mail host's
  missing: List<Text> = [],      // the warnings of names whose records the file lacks
}

// What a term does. A policy's number is its index in the list that `gather` returns.
pub type Action =
  | all
  | network(Span)
  | hosts(HostLookup)  // a or mx
  | include(policy: Size)
  | redirect(policy: Size)
  | broken(reason: Text)  // an include or a redirect that has no policy to go to
  | unsupported(feature: Text)
  | invalid(reason: Text)
  | modifier        // such as exp=, which never changes a result
  | mapped_network  // an ip6 that no sender can be in

pub data Step { text: Text, qualifier: Qualifier, action: Action }
pub data Position { policy: Size, step: Size }

// Something about a term that changes no result here, but that its owner should look at.
pub data Warning { term: Text, message: Text }

pub data Policy {
  domain: Text,
  record: Text = "",  // as it's published
  steps: List<Step> = [],
  unread: List<spf.Term> = [],
  idle: List<Text> = [],        // its modifiers and unread terms, as they're written
  first_invalid: Text? = none,  // of all its terms, in the order that they're written
  warnings: List<Warning> = [],
  reached_by: Position? = none,  // the last step of the shortest chain that leads here
}

pub data NoPolicy { reason: Text }

// These are from RFC 7208, section 4.6.4.
pub const lookup_budget = 10
pub const max_empty_lookups = 2
const max_mail_hosts = 10

// ptr, exists and macros only appear in terms that need a lookup.
pub fn Action.costs_lookup(self) -> Bool {
  match self {
    :hosts(_) | :include(_) | :redirect(_) | :broken(_) | :unsupported(_) => true
    :all | :network(_) | :invalid(_) | :modifier | :mapped_network => false
  }
}

// Returns the policy that an include or a redirect leads to.
pub fn Action.target(self) -> Size? {
  if self is :include(policy) | :redirect(policy) { policy } else { none }
}

// The step at this position is an include or a redirect of the policy `target`.
pub spec fn leads_to(gathered: [Policy], at: Position, target: Int) -> Bool {
  at.policy < gathered.size
    and gathered[at.policy].steps.get(at.step)?.action is some(:include(number) | :redirect(number))
    and number == target
}

// Each policy but the domain's own is reached by a real step of an earlier one.
pub spec fn is_linked(gathered: [Policy]) -> Bool {
  gathered.size > 0 and gathered[0].reached_by is none and every number in 1..gathered.size {
    gathered[number].reached_by is some(at)
      and at.policy < number
      and leads_to(gathered, at, number)
  }
}

pub fn has_unsupported(gathered: [Policy]) -> Bool {
  gathered.any(policy => policy.steps.any(step => step.action is :unsupported(_)))
}

fn describe(problem: dns.AliasLoop) -> Text {
  "its CNAME records form a loop: {problem.names.map(name => "{name}").join(" -> ")}"
}

fn find_record(zone: Zone, domain: Str) -> Text {
  records = zone.look_up(Name.of(domain), :texts) catch problem {
    fail NoPolicy { reason: describe(problem) }
  }

  match records.texts.keys().filter(text => spf.is_record(text))[..] {
    [] => fail NoPolicy { reason: "{domain} has no SPF record in the file" }
    [record] => record
    several => fail NoPolicy {
      reason: "{domain} has {several.size} SPF records, and may have only one",
    }
  }
}

// Looks up a name for an `a` or `mx` term, for which finding nothing only means no match.
fn HostLookup.ask(
  edit self,
  zone: Zone,
  name: Name,
  question: dns.Question,
  edit notes: List<Text>,
) -> dns.Records {
  zone.look_up(name, question) catch problem {
    @has_alias_loop = true
    notes.push(describe(problem))
    dns.Records {}
  }
}

fn HostLookup.miss(edit self, name: Name, wanted: Str, edit notes: List<Text>) {
  message = "{name} has no {wanted} in the file"
  @missing.push(message)
  notes.push(message)
}

// Only ip4 terms and A records can match an IPv4-mapped sender (RFC 7208, section 5).
fn can_match(network: Span, edit notes: List<Text>) -> Bool {
  if not network.is_mapped() { return true }
  notes.push(
    "{network.describe()} matches nobody, because receivers check an IPv4-mapped address as IPv4"
  )
  false
}

fn look_up_a(zone: Zone, name: Name, hosts: spf.Hosts, edit notes: List<Text>) -> HostLookup {
  var lookup = HostLookup { is_nameless: hosts.domain is none }
  found = lookup.ask(zone, name, :addresses, edit notes).addresses
  if found.is_empty() { lookup.miss(name, "A or AAAA record", edit notes) }
  networks = found.map(address => {
    Span.around(address, if address is :v4(_) { hosts.v4_prefix } else { hosts.v6_prefix })
  })

  // A record that matches nobody is still found.
  lookup.empty_for = Family.all.filter(family => networks.all(network => network.family != family))
  lookup.networks = networks.filter(network => can_match(network, edit notes))
  lookup
}

fn look_up_mx(zone: Zone, name: Name, hosts: spf.Hosts, edit notes: List<Text>) -> HostLookup {
  var lookup = HostLookup { is_nameless: hosts.domain is none }
  found = lookup.ask(zone, name, :mail_hosts, edit notes).mail_hosts
  if found.is_empty() {
    lookup.empty_for = Family.all
    lookup.miss(name, "mail host", edit notes)
  }

  if found.size > max_mail_hosts {
    lookup.has_many_hosts = true
    notes.push(
      "{name} has {found.size} mail hosts, and receivers may reject more than {max_mail_hosts}"
    )
  }

  for host in found {
    of_host = look_up_a(zone, host, hosts, edit notes)
    if of_host.has_alias_loop { lookup.has_alias_loop = true }
    lookup.networks.append(of_host.networks)
    lookup.missing.append(of_host.missing)
  }

  lookup
}

fn unread_warning(zone: Zone, term: spf.Term) -> Warning {
  var message = "receivers never read it, because `all` ends the policy"
  if term.meaning is :include(domain) | :redirect(domain) {
    _ = find_record(zone, domain) catch missing { message += ", and {missing.reason}" }
  }

  Warning { term: term.text, message }
}

fn modifier_warnings(record: spf.Record) -> List<Warning> {
  message = "macros are unsupported, but this modifier changes no result"
  (record.terms + record.unread)
    .filter(term => term.meaning is :other_modifier and term.text.has('%'))
    .map(term => Warning { term: term.text, message })
}

// A policy's steps are filled in when its turn comes.
type Search { found: List<Policy> = [], numbers: Map<Text, Size> = Map() }

fn Search.number_of(edit self, zone: Zone, domain: Str, reached_by: Position?) -> Size {
  if @numbers.get(domain) is some(number) { return number }
  record = find_record(zone, domain)
  @numbers[domain] = @found.size
  @found.push(Policy { domain, record, reached_by })
  @found.size - 1
}

fn Search.action_of(
  edit self,
  zone: Zone,
  meaning: spf.Meaning,
  at: Position,
  edit notes: List<Text>,
) -> Action {
  claim identical(@found, old @found)
    or (@found.size == (old @found).size + 1
      and identical(@found[..@found.size - 1], old @found)
      and @found[@found.size - 1].reached_by == at
      and @found[@found.size - 1].steps.is_empty()
      and result.target() == (old @found).size)

  own_domain = @found[at.policy].domain
  match meaning {
    :all => :all
    :network(span) => if can_match(span, edit notes) { :network(span) } else { :mapped_network }
    :a(hosts) => :hosts(look_up_a(zone, Name.of(hosts.domain else own_domain), hosts, edit notes))
    :mx(hosts) => :hosts(look_up_mx(zone, Name.of(hosts.domain else own_domain), hosts, edit notes))
    :include(domain) | :redirect(domain) => {
      target = @number_of(zone, domain, at) catch missing { return :broken(missing.reason) }
      if meaning is :include(_) { :include(target) } else { :redirect(target) }
    }
    :other_modifier => :modifier
    :unsupported(feature) => :unsupported(feature)
    :invalid(reason) => :invalid(reason)
  }
}

spec fn is_unfilled_from(found: [Policy], first: Int) -> Bool {
  every number, policy in found { number < first or policy.steps.is_empty() }
}

fn Search.fill_in(edit self, zone: Zone, number: Size) {
  proved require number < @found.size and is_linked(@found) and is_unfilled_from(@found, number)
  claim is_linked(@found) and is_unfilled_from(@found, number + 1)

  record = spf.parse(@found[number].record)
  for index, term in record.terms {
    invariant is_linked(@found) and is_unfilled_from(@found, number + 1)
    invariant number < @found.size and @found[number].steps.size == index

    var notes = List<Text>()
    action = @action_of(zone, term.meaning, Position { policy: number, step: index }, edit notes)
    edit policy = @found[number]
    policy.steps.push(Step { text: term.text, qualifier: term.qualifier, action })
    policy.warnings.append(notes.map(message => Warning { term: term.text, message }))
  }

  // An invalid term is a problem even here, and is reported as one.
  unread_terms = record.unread.filter(term => term.meaning is not :other_modifier | :invalid(_))
  @found[number].warnings.append(unread_terms.map(term => unread_warning(zone, term)))
  @found[number].warnings.append(modifier_warnings(record))
  @found[number].first_invalid = record.first_invalid
  @found[number].idle = record.idle_terms()
  @found[number].unread = record.unread
}

// The domain's own policy is first, and the rest are in order of how many steps away they are.
pub fn gather(zone: Zone, domain: Str) -> List<Policy> {
  claim if succeeds { is_linked(result) }

  var search = Search {}, next = 0
  _ = search.number_of(zone, names.canonical(domain), none)
  while next < search.found.size {
    search.fill_in(zone, next)
    next += 1
  }

  search.found
}
