// A term on its way into the records that --flatten prints. It has this one shape from inlining,
// through ordering, to packing.
import ./addresses { Span }
import ./matches
import ./policies { Policy, Position, Step }
import ./spf { Qualifier }

// What's known of the addresses that a term matches.
pub type Kind =
  | network(Span?)      // an ip4 or an ip6, with none if it has only IPv4-mapped addresses
  | traced(List<Span>)  // an a, an mx or an include, with its networks as `matches` gives them
  | untraced            // an a, an mx or an include whose networks haven't been asked for
  | opaque              // any other term, or an include that reads an unsupported one

// What becomes of a term in a record other than that of its `home`.
pub type Mobility = free | needs_name(home: Text) | stuck(home: Text)

pub data Term {
  text: Text,
  qualifier: Qualifier,
  source: Position,  // the step that this is, or was copied from
  kind: Kind,
  mobility: Mobility = :free,
  is_kept: Bool = false,
}

fn kind_of(step: Step) -> Kind {
  match step.action {
    :network(network) => :network(network)
    :no_effect(:mapped_network(_)) => :network(none)
    :hosts(_) | :include(_) => :untraced
    :all | :redirect(_) | :broken(_) | :unsupported(_) | :invalid(_) | :no_effect(:modifier) =>
      :opaque
  }
}

fn mobility_of(step: Step, home: Str) -> Mobility {
  text = step.text
  match step.action {
    :hosts(found) if found.is_nameless => :needs_name(home)
    :unsupported(_) if spf.is_nameless_ptr(text) or spf.has_domain_macro(text) => :stuck(home)
    else => :free
  }
}

pub fn Term.of(gathered: [Policy], source: Position, is_kept: Bool) -> Term {
  policy = gathered[source.policy]
  step = policy.steps[source.step]
  Term {
    text: step.text,
    qualifier: step.qualifier,
    source,
    kind: kind_of(step),
    mobility: mobility_of(step, policy.domain),
    is_kept,
  }
}

pub fn Term.step(self, gathered: [Policy]) -> read Step {
  gathered[@source.policy].steps[@source.step]
}

// Finds an untraced term's networks, if they can be known. The policies must be within the limits
// that matches.stet gives.
pub fn Term.trace(edit self, gathered: [Policy]) {
  if @kind is not :untraced { return }
  step = @step(gathered)
  is_unknown = matches.leads_to_unsupported(gathered, step)
  @kind = if is_unknown { :opaque } else { :traced(matches.networks(gathered, step)) }
}

// Returns the ip4 or ip6 term that stands for one of this term's networks.
pub fn Term.copied_network(self, network: Span) -> Term {
  mechanism = if network.family is :v4 { "ip4" } else { "ip6" }
  Term {
    text: "{spf.cut_sign(@text).0}{mechanism}:{network.describe()}",
    qualifier: @qualifier,
    source: @source,
    kind: :network(network),
  }
}
