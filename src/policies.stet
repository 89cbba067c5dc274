// Gathers every policy that a domain leads to, and replaces each term's names with what DNS says
// about them. It follows every include, however many lookups it would take to get there.
import ./addresses { Span }
import ./dns { Zone }
import ./host_lookups { HostLookup, Trouble }
import ./names { Name }
import ./spf { Qualifier }

// What a term does. A policy's number is its index in the list that `gather` returns.
pub type Action =
  | all
  | network(Span)
  | hosts(HostLookup)  // a or mx
  | include(policy: Size)
  | redirect(policy: Size)
  | broken(reason: Text)  // an include or a redirect that has no policy to go to
  | unsupported(feature: Text)
  | invalid(reason: Text)
  | no_effect(Inert)

// Why a term can match nobody and change nothing.
pub type Inert =
  | modifier              // such as exp=, which never changes a result
  | mapped_network(Span)  // an ip6 that no sender can be in

pub data Step { text: Text, qualifier: Qualifier, action: Action }
pub data Position { policy: Size, step: Size }

// Something about a term that changes no result here, but that its owner should look at.
pub data Warning { term: Text, message: Text }

pub data Policy {
  domain: Text,
  record: Text = "",  // as it's published
  steps: List<Step> = [],
  unread: List<spf.Term> = [],
  idle: List<Text> = [],              // its modifiers and unread terms, as they're written
  idle_warnings: List<Warning> = [],  // about those
  first_invalid: Text? = none,        // of all its terms, in the order that they're written
  reached_by: Position? = none,       // the last step of the shortest chain that leads here
}

pub data NoPolicy { reason: Text }

// These are from RFC 7208, section 4.6.4.
pub const lookup_budget = 10
pub const max_empty_lookups = 2

// ptr, exists and macros only appear in terms that need a lookup.
pub fn Action.costs_lookup(self) -> Bool {
  match self {
    :hosts(_) | :include(_) | :redirect(_) | :broken(_) | :unsupported(_) => true
    :all | :network(_) | :invalid(_) | :no_effect(_) => false
  }
}

// Returns the policy that an include or a redirect leads to.
pub fn Action.target(self) -> Size? {
  if self is :include(policy) | :redirect(policy) { policy } else { none }
}

fn Action.troubles(self) -> List<Trouble> {
  if self is :no_effect(:mapped_network(network)) { return [:mapped(network)] }
  if self is :hosts(found) { found.troubles } else { [] }
}

pub fn Policy.warnings(self) -> List<Warning> {
  var found = List<Warning>()
  for step in @steps {
    for trouble in step.action.troubles() {
      found.push(Warning { term: step.text, message: trouble.message() })
    }
  }

  found + @idle_warnings
}

// The step at this position is an include or a redirect of the policy `target`.
pub spec fn leads_to(gathered: [Policy], at: Position, target: Int) -> Bool {
  at.policy < gathered.size
    and gathered[at.policy].steps.get(at.step)?.action is some(:include(number) | :redirect(number))
    and number == target
}

// Each policy but the domain's own is reached by a real step of an earlier one.
pub spec fn is_linked(gathered: [Policy]) -> Bool {
  gathered.size > 0 and gathered[0].reached_by is none and every number in 1..gathered.size {
    gathered[number].reached_by is some(at)
      and at.policy < number
      and leads_to(gathered, at, number)
  }
}

pub fn has_unsupported(gathered: [Policy]) -> Bool {
  gathered.any(policy => policy.steps.any(step => step.action is :unsupported(_)))
}

fn find_record(zone: Zone, domain: Str) -> Text {
  records = zone.look_up(Name.of(domain), :texts) catch problem {
    fail NoPolicy { reason: problem.message() }
  }

  match records.texts.keys().filter(text => spf.is_record(text))[..] {
    [] => fail NoPolicy { reason: "{domain} has no SPF record in the file" }
    [record] => record
    several => fail NoPolicy {
      reason: "{domain} has {several.size} SPF records, and may have only one",
    }
  }
}

fn unread_warning(zone: Zone, term: spf.Term) -> Warning {
  var message = "receivers never read it, because `all` ends the policy"
  if term.meaning is :include(domain) | :redirect(domain) {
    _ = find_record(zone, domain) catch missing { message += ", and {missing.reason}" }
  }

  Warning { term: term.text, message }
}

fn modifier_warnings(record: spf.Record) -> List<Warning> {
  message = "macros are unsupported, but this modifier changes no result"
  (record.terms + record.unread)
    .filter(term => term.meaning is :other_modifier and term.text.has('%'))
    .map(term => Warning { term: term.text, message })
}

// A policy's steps are filled in when its turn comes.
type Search { found: List<Policy> = [], numbers: Map<Text, Size> = Map() }

fn Search.number_of(edit self, zone: Zone, domain: Str, reached_by: Position?) -> Size {
  if @numbers.get(domain) is some(number) { return number }
  record = find_record(zone, domain)
  @numbers[domain] = @found.size
  @found.push(Policy { domain, record, reached_by })
  @found.size - 1
}

fn Search.action_of(edit self, zone: Zone, meaning: spf.Meaning, at: Position) -> Action {
  claim identical(@found, old @found)
    or (@found.size == (old @found).size + 1
      and identical(@found[..@found.size - 1], old @found)
      and @found[@found.size - 1].reached_by == at
      and @found[@found.size - 1].steps.is_empty()
      and result.target() == (old @found).size)

  own_domain = @found[at.policy].domain
  match meaning {
    :all => :all
    :network(span) if span.is_mapped() => :no_effect(:mapped_network(span))
    :network(span) => :network(span)
    :a(hosts) => :hosts(host_lookups.look_up_a(zone, hosts, own_domain))
    :mx(hosts) => :hosts(host_lookups.look_up_mx(zone, hosts, own_domain))
    :include(domain) | :redirect(domain) => {
      target = @number_of(zone, domain, at) catch missing { return :broken(missing.reason) }
      if meaning is :include(_) { :include(target) } else { :redirect(target) }
    }
    :other_modifier => :no_effect(:modifier)
    :unsupported(feature) => :unsupported(feature)
    :invalid(reason) => :invalid(reason)
  }
}

spec fn is_unfilled_from(found: [Policy], first: Int) -> Bool {
  every number, policy in found { number < first or policy.steps.is_empty() }
}

fn Search.fill_in(edit self, zone: Zone, number: Size) {
  proved require number < @found.size and is_linked(@found) and is_unfilled_from(@found, number)
  claim is_linked(@found) and is_unfilled_from(@found, number + 1)

  record = spf.parse(@found[number].record)
  for index, term in record.terms {
    invariant is_linked(@found) and is_unfilled_from(@found, number + 1)
    invariant number < @found.size and @found[number].steps.size == index

    action = @action_of(zone, term.meaning, Position { policy: number, step: index })
    @found[number].steps.push(Step { text: term.text, qualifier: term.qualifier, action })
  }

  // An invalid term is a problem even here, and is reported as one.
  unread_terms = record.unread.filter(term => term.meaning is not :other_modifier | :invalid(_))
  @found[number].idle_warnings =
    unread_terms.map(term => unread_warning(zone, term)) + modifier_warnings(record)
  @found[number].idle = record.idle_terms()
  @found[number].first_invalid = record.first_invalid
  @found[number].unread = record.unread
}

// The domain's own policy is first, and the rest are in order of how many steps away they are.
pub fn gather(zone: Zone, domain: Str) -> List<Policy> {
  claim if succeeds { is_linked(result) }

  var search = Search {}, next = 0
  _ = search.number_of(zone, names.canonical(domain), none)
  while next < search.found.size {
    search.fill_in(zone, next)
    next += 1
  }

  search.found
}
