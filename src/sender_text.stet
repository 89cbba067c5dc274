// Puts a group of senders, and how it fares, into words.
import ./addresses { Family, Span }
import ./chains
import ./fates { Fate }
import ./grouping { Group }
import ./policies { Policy, lookup_budget }
import ./receiver { Verdict }
import ./strict

fn describe_verdict(gathered: [Policy], verdict: Verdict, budget: Int) -> Text {
  chain = chains.describe(gathered, verdict.chain)
  cost = verdict.lookups.with_noun("lookup", "lookups")
  match verdict.outcome {
    :matched(qualifier) => "{qualifier.label} after {cost}, by {chain}"
    :no_match => "neutral after {cost}, as nothing matches in {chain}"
    :out_of_lookups if budget > lookup_budget => "still no answer after {budget} lookups"
    :out_of_lookups => "permerror: out of lookups at {chain}"
    :in_loop => "permerror: a loop at {chain}"
    :broken => "permerror: no policy to read at {chain}"
    :invalid => "permerror: an invalid term at {chain}"
    :undecided => "undecided: an unsupported term at {chain}"
  }
}

// `has_unsupported` says whether any of the policies has an unsupported term.
pub fn describe_fate(gathered: [Policy], fate: Fate, has_unsupported: Bool) -> List<Text> {
  actual = describe_verdict(gathered, fate.verdict, lookup_budget)
  meant = fate.what_if else return [actual]
  condition = if meant.lookups <= lookup_budget {
    "if no unsupported term matches"
  } else if fate.verdict.outcome is :undecided {
    "if no unsupported term matches, it runs out of lookups, and with more"
  } else if has_unsupported {
    "with more lookups, if no unsupported term matches"
  } else {
    "with more lookups"
  }

  [actual, "{condition}: {describe_verdict(gathered, meant, fates.what_if_rules.budget)}"]
}

pub fn describe_stop(gathered: [Policy], stop: strict.Stop) -> Text {
  lead = chains.describe(gathered, stop.lead)
  "warning: a strict receiver stops at {lead} -> {stop.term} ({stop.reason.label})"
}

// The group that has a family's widest range is nearly always the gaps between the listed networks.
pub fn group_of_the_rest(groups: [Group], family: Family) -> Size {
  // Halving keeps the width of all of IPv6 inside an i128.
  groups.find_max_by(group => {
    group.spans
        .filter(span => span.family == family)
        .map(span => (span.last >> 1) - (span.first >> 1))
        .max()
      else -1
  }) else panic("every address is in a group")
}

// Lists a group's ranges. If it has "the rest" of a family, one line stands for all of those.
pub fn describe_spans(spans: [Span], has_the_rest_of: fn(Family) -> Bool) -> List<Text> {
  var lines = List<Text>()
  for family in Family.all {
    own = spans.filter(span => span.family == family)
    if own == [family.everything()] {
      lines.push("every {family.label} address")
    } else if own.size > 1 and has_the_rest_of(family) {
      lines.push(
        "every {family.label} address that isn't in another range of this report ({own.size.with_commas()} ranges)"
      )
    } else {
      lines.append(own.map(span => span.describe()))
    }
  }

  lines
}
