// Generated policies, each as the text that the program reads and as the meaning that the plain
// models read. Nothing here calls the program.
import addr { Addr, Net }
import random
import ./fixtures

// `hosts` is an a or an mx, and `networks` is an ip4 or an ip6.
pub type Meaning =
  | networks(List<Net>)
  | hosts(List<Net>)
  | include(Text)
  | redirect(Text)
  | all
  | unsupported
  | mistyped
  | modifier

// What a strict receiver dislikes about the DNS answers for an a or an mx.
pub type Flaw = eleven_hosts | alias_loop | nothing_for_v4 | nothing_for_v6

// A name that an a or an mx asks about in vain.
pub type Gap = no_address(Text) | no_mail_host(Text)

// `result` is what the term's sign gives an address that it matches.
pub data Term {
  text: Text,
  meaning: Meaning,
  result: Text = "pass",
  flaws: List<Flaw> = [],
  gap: Gap? = none,
}

// Each domain's terms, as they're written. An include of any other domain is broken.
pub data World { policies: Map<Text, List<Term>> }

pub const root = "d0.test"

// There are few hosts, so that terms often meet. Some are neighbors, and the rest lie where a
// number would carry, change its sign or overflow. The host hN.test has the Nth of each list.
const v4_hosts = """
  0.0.0.0 0.0.0.1 0.0.0.2 0.0.0.3 0.0.0.4 0.0.0.5 0.0.0.6 0.0.0.7
  127.255.255.255 128.0.0.0 192.0.2.1 255.255.255.255
  """
const v6_hosts = """
  :: ::1 ::2 ::3 ::ffff:0.0.0.1 ::ffff:192.0.2.1 2001:db8::ffff:ffff:ffff:ffff 2001:db8:0:1::
  7fff:ffff:ffff:ffff:ffff:ffff:ffff:ffff 8000:: 2001:db8::1 ffff:ffff:ffff:ffff:ffff:ffff:ffff:ffff
  """
const host_count = 12

type Domain = Int where 0 <= it < 4
type Host = Int where 0 <= it < host_count
type Repeats = Int where 1 <= it <= 6

table Width | v4_prefix: Int | v6_prefix: Int {
  one       | 32             | 128
  two       | 31             | 127
  four      | 30             | 126
  site      | 24             | 64
  half      | 1              | 1
  whole     | 0              | 0
}

table Sign | text: Str | result: Str {
  plain    | ""        | "pass"
  plus     | "+"       | "pass"
  minus    | "-"       | "fail"
  tilde    | "~"       | "softfail"
  question | "?"       | "neutral"
}

type Target =
  | next  // This can't loop, so it makes for deeper checks. After the last domain, it's missing.
  | numbered(Domain)
  | respelled(Domain)
  | missing
  | two_records
  | alias_loop

// An a or an mx whose names have unusual records, or lack some.
type Oddity =
  | ten_hosts
  | eleven_hosts
  | circling_host
  | eleven_with_circling
  | circling_a
  | circling_mx
  | v4_only
  | v6_only
  | mapped_only
  | no_mail_host
  | null_mx
  | bare_mail_hosts

// What's drawn for one term, or for a run of the same `a` or `mx` term.
type Choice =
  | ip4(Sign, Host, Width)
  | ip6(Sign, Host, Width)
  | a(Sign, Host, Width, Repeats)
  | mx(Sign, Host, Width)
  | own_a(Sign)
  | own_mx(Sign)
  | odd(Sign, Oddity, Repeats)
  | nowhere(Repeats)
  | include(Sign, Target)
  | include_next(Sign)
  | all(Sign)
  | exists
  | macro
  | mistyped
  | modifier

type Redirect = to(Target) | mistyped

data Draft { choices: List<Choice>, redirect: Redirect? }

// A test takes this as its parameter, so that a world that fails is shrunk.
pub data Drawn { drafts: [Draft; 4] }

fn host_address(hosts: Str, host: Int) -> Addr {
  addr.parse(hosts.words().list()[host % host_count]) else panic("a valid address")
}

fn network(address: Addr, width: Width) -> Net {
  Net.new(address, if address is :v4(_) { width.v4_prefix } else { width.v6_prefix })
    else panic("a valid prefix length")
}

fn around_host(host: Int, width: Width) -> List<Net> {
  [v4_hosts, v6_hosts].map(hosts => network(host_address(hosts, host), width))
}

// The name mN.test has two mail hosts, hN.test and the one after it.
fn around_mail_hosts(host: Int, width: Width) -> List<Net> {
  around_host(host, width) + around_host(host + 1, width)
}

fn Target.written(self, own: Int) -> Text {
  match self {
    :next => "d{own + 1}.test"
    :numbered(domain) => "d{domain}.test"
    :respelled(domain) => "D{domain}.Test."
    :missing => "gone.test"
    :two_records => "twice.test"
    :alias_loop => "circle.test"
  }
}

fn Target.domain(self, own: Int) -> Text {
  if self is :respelled(domain) { "d{domain}.test" } else { @written(own) }
}

fn Sign.term(self, text: Str, take meaning: Meaning) -> Term {
  Term { text: "{@text}{text}", meaning, result: @result }
}

fn Width.suffix(self) -> Text {
  if self is :one { "" } else { "/{@v4_prefix}//{@v6_prefix}" }
}

fn network_term(sign: Sign, name: Str, address: Addr, width: Width) -> Term {
  around = network(address, width)
  sign.term("{name}:{address}/{around.prefix_length}", :networks([around]))
}

fn around_first_hosts(count: Int) -> List<Net> {
  List.filled_by(count, host => around_host(host, :one)).join([])
}

const nothing: List<Flaw> = [:nothing_for_v4, :nothing_for_v6]

fn Sign.hosts_term(self, text: Str, listed: [Net], flaws: [Flaw], gap: Gap? = none) -> Term {
  Term { ..@term(text, :hosts(listed)), flaws, gap }
}

fn Oddity.term(self, sign: Sign) -> Term {
  ten = around_first_hosts(10)
  circle: Gap = :no_address("circle.test")
  match self {
    :ten_hosts => sign.hosts_term("mx:ten.test", ten, [])
    :eleven_hosts => sign.hosts_term("mx:eleven.test", around_first_hosts(11), [:eleven_hosts])
    :circling_host =>
      sign.hosts_term("mx:circling.test", around_first_hosts(1), [:alias_loop], circle)
    :eleven_with_circling =>
      sign.hosts_term("mx:both.test", ten, [:eleven_hosts, :alias_loop], circle)
    :circling_a => sign.hosts_term("a:circle.test", [], nothing + [:alias_loop], circle)
    :circling_mx =>
      sign.hosts_term("mx:circle.test", [], nothing + [:alias_loop], :no_mail_host("circle.test"))
    :v4_only =>
      sign.hosts_term("a:v4.test", [network(host_address(v4_hosts, 1), :one)], [:nothing_for_v6])
    :v6_only =>
      sign.hosts_term("a:v6.test", [network(host_address(v6_hosts, 1), :one)], [:nothing_for_v4])

    // Its AAAA record matches nobody, but an IPv6 sender's lookup does find it.
    :mapped_only => sign.hosts_term("a:mapped.test", [], [:nothing_for_v4])
    :no_mail_host => sign.hosts_term("mx:h1.test", [], nothing, :no_mail_host("h1.test"))
    :null_mx => sign.hosts_term("mx:null.test", [], nothing, :no_mail_host("null.test"))
    :bare_mail_hosts => sign.hosts_term("mx:bare.test", [], [], :no_address("gone.test"))
  }
}

// The records that those terms look up.
fn odd_records() -> List<Text> {
  var lines: List<Text> = [
    "v4.test A {host_address(v4_hosts, 1)}",
    "v6.test AAAA {host_address(v6_hosts, 1)}",
    "mapped.test AAAA ::ffff:0.0.0.1",
    "null.test MX 0 .",
    "bare.test MX 1 gone.test",
  ]
  for (name, count) in [("ten", 10), ("eleven", 11), ("circling", 1), ("both", 10)] {
    for host in 0..count { lines.push("{name}.test MX 1 h{host}.test") }
  }

  lines + ["circling.test MX 2 circle.test", "both.test MX 2 circle.test"]
}

// `own` is the number of the domain that has the term. It has the records of that host.
fn Choice.terms(self, own: Int) -> List<Term> {
  term = match self {
    :ip4(sign, host, width) => network_term(sign, "ip4", host_address(v4_hosts, host), width)
    :ip6(sign, host, width) => network_term(sign, "ip6", host_address(v6_hosts, host), width)
    :a(sign, host, width, _) =>
      sign.term("a:h{host}.test{width.suffix()}", :hosts(around_host(host, width)))
    :mx(sign, host, width) =>
      sign.term("mx:m{host}.test{width.suffix()}", :hosts(around_mail_hosts(host, width)))
    :own_a(sign) => sign.term("a", :hosts(around_host(own, :one)))
    :own_mx(sign) => sign.term("mx", :hosts(around_mail_hosts(own, :one)))
    :odd(sign, oddity, _) => oddity.term(sign)
    :nowhere(_) => Sign.plain.hosts_term("a:gone.test", [], nothing, :no_address("gone.test"))
    :include(sign, target) =>
      sign.term("include:{target.written(own)}", :include(target.domain(own)))
    :include_next(sign) => return Choice.include(sign, :next).terms(own)
    :all(sign) => sign.term("all", :all)
    :exists => Term { text: "exists:e.test", meaning: :unsupported }
    :macro => Term { text: `include:%{i}.test`, meaning: :unsupported }
    :mistyped => Term { text: "ip4:0.0.0", meaning: :mistyped }
    :modifier => Term { text: "exp=why.test", meaning: :modifier }
  }

  match self {
    :a(_, _, _, repeats) | :odd(_, _, repeats) | :nowhere(repeats) => List.filled(repeats, term)
    else => [term]
  }
}

// The redirect is written first, to check that it's read last.
fn Draft.terms(self, own: Int) -> List<Term> {
  var terms = List<Term>()
  match @redirect {
    some(:to(target)) => terms.push(Term {
      text: "redirect={target.written(own)}",
      meaning: :redirect(target.domain(own)),
    })
    some(:mistyped) => terms.push(Term { text: "redirect=oops", meaning: :mistyped })
    none => {}
  }

  for term in @choices.flat_map(choice => choice.terms(own)) {
    // A policy may have only one exp.
    is_second_exp = term.meaning is :modifier and terms.any(earlier => earlier.meaning is :modifier)
    terms.push(
      if is_second_exp { Term { text: "exp=again.test", meaning: :mistyped } } else { term }
    )
  }

  terms
}

pub fn Drawn.world(self) -> World {
  var policies = Map<Text, List<Term>>()
  for own, draft in @drafts { policies["d{own}.test"] = draft.terms(own) }
  World { policies }
}

fn likely_target(edit rng: random.Rng, own: Int) -> Target {
  match rng.below(24) {
    0 => :missing
    1 => if rng.chance(0.5) { :two_records } else { :alias_loop }
    2 => :respelled(rng.below(4))
    3 | 4 => :numbered(rng.below(4))
    else => :numbered(rng.between(min(own + 1, 3), 3))
  }
}

// The oddities from this one on lack some records. They're drawn in runs, since a strict receiver
// stops only at the third lookup that finds nothing.
const first_lacking = Int(Oddity.v4_only)

fn likely_choice(edit rng: random.Rng, own: Int) -> Choice {
  sign = if rng.chance(0.6) { Sign.plain } else { Sign.all[rng.below(5)] }
  host = rng.below(host_count)
  width = Width.all[rng.below(if rng.chance(0.8) { 3 } else { 6 })]
  match rng.below(70) {
    0..=9 => :ip4(sign, host, width)
    10..=17 => :ip6(sign, host, width)
    18..=24 => :a(sign, host, width, rng.between(1, 4))
    25..=27 => :mx(sign, host, width)
    28 => :own_a(sign)
    29 => :own_mx(sign)
    30..=37 => :nowhere(rng.between(2, 6))
    38 => :exists
    39 => :macro
    40 => if rng.chance(0.5) { :mistyped } else { :modifier }
    41 => :all(sign)
    42..=45 => :odd(sign, Oddity.all[rng.below(first_lacking)], 1)
    46..=51 =>
      :odd(sign, Oddity.all[rng.between(first_lacking, Oddity.all.size - 1)], rng.between(1, 3))
    else => if own == 3 and rng.chance(0.9) {
      :ip6(sign, host, width)
    } else {
      :include(sign, likely_target(edit rng, own))
    }
  }
}

// A drawn world tends to end every check early, with an error or an `all`. These are more like real
// policies, and often spend the whole budget.
pub fn likely(seed: Int) -> World {
  var rng = random.new(seed), drawn = Drawn { drafts: [Draft { choices: [], redirect: none }; 4] }
  for own, edit draft in drawn.drafts {
    for _ in 0..rng.between(1, 8) { draft.choices.push(likely_choice(edit rng, own)) }
    if rng.chance(0.5) {
      draft.choices.push(:all(if rng.chance(0.5) { :minus } else { :tilde }))
    }

    if own < 3 and rng.chance(0.3) { draft.redirect = :to(likely_target(edit rng, own)) }
  }

  for edit draft in drawn.drafts {
    if rng.chance(0.1) { draft.choices.push(:modifier) }
    if rng.chance(0.05) { draft.choices.push(:mistyped) }
    if rng.chance(0.03) { draft.redirect = :mistyped }
  }

  drawn.world()
}

// These are for --flatten. They have more redirects, more terms that depend on whose record they're
// in, and enough text to fill several records.
pub fn crowded(seed: Int) -> World {
  var rng = random.new(seed), drawn = Drawn { drafts: [Draft { choices: [], redirect: none }; 4] }
  for own, edit draft in drawn.drafts {
    for _ in 0..rng.between(1, 20) {
      sign = Sign.all[rng.below(5)]
      draft.choices.push(match rng.below(10) {
        0 => :own_a(sign)
        1 => :own_mx(sign)
        2..=5 => :ip6(sign, rng.between(6, 11), Width.all[rng.below(2)])
        else => likely_choice(edit rng, own)
      })
    }

    if rng.chance(0.3) { draft.choices.push(:all(:tilde)) }
    if rng.chance(0.2) { draft.choices.push(:modifier) }
    if rng.chance(0.5) { draft.redirect = :to(likely_target(edit rng, own)) }
  }

  var world = drawn.world()
  for domain in world.policies.keys() {
    if not rng.chance(0.15) { continue }
    edit terms = world.policies[domain]
    text: Text = if rng.chance(0.5) { "ptr" } else { `exists:%{d}.e.test` }
    terms.insert(rng.below(terms.size + 1), Term { text, meaning: :unsupported })
  }

  // This one means the same in any record.
  for _, edit terms in world.policies {
    if not rng.chance(0.1) { continue }
    terms.insert(rng.below(terms.size + 1), Term { text: "ptr:e.test", meaning: :unsupported })
  }

  world
}

// How many of the likely worlds each test tries.
pub const seed_count = 400

pub fn World.zone_file(self) -> Text {
  var lines = @policies.map((domain, terms) => "{domain} {terms.map(term => term.text).join(" ")}")
  lines.append(["twice.test all", "twice.test +all", "circle.test CNAME circle.test"])
  lines.append(odd_records())
  for host in 0..host_count {
    for name in ["h{host}.test", "d{host}.test"] {
      lines.push("{name} A {host_address(v4_hosts, host)}")
      lines.push("{name} AAAA {host_address(v6_hosts, host)}")
    }

    for name in ["m{host}.test", "d{host}.test"] {
      lines.append(["{name} MX 1 h{host}.test", "{name} MX 2 h{(host + 1) % host_count}.test"])
    }
  }

  fixtures.zone_file(lines)
}

// The ends of a range, and the addresses just outside it.
pub fn edges_of(first: Addr, last: Addr) -> List<Addr> {
  [first.previous(), first, last, last.next()].filter_map(address => address)
}

// A result can only change at the edge of a network, so these stand for every address.
pub fn World.edges(self) -> List<Addr> {
  var networks = around_host(0, :whole)
  for _, terms in @policies {
    for term in terms {
      if term.meaning is :networks(listed) | :hosts(listed) { networks.extend(listed) }
    }
  }

  Set.of(networks.flat_map(listed => edges_of(listed.first, listed.last()))).keys()
}
