// Sorts every sending address into groups that fare the same way, for the same reason.
import ./addresses { Family, Span }
import ./fates { Fate, Part, cover_everyone, what_if_rules }
import ./policies { Policy }
import ./promises
import ./reading { Answer, holds }
import ./receiver { Rules, Verdict }
import ./senders { is_address, is_sender, meant_answer, real_answer, standing_of }

pub data Group { fate: Fate, spans: List<Span> }

// An address that ran out needs more than ten lookups however far it's read on.
proof fn reading_on_costs_more(gathered: [Policy], family: Family, ip: Int) {
  claim if real_answer(gathered, family, ip).outcome is :out_of_lookups {
    meant_answer(gathered, family, ip).lookups > 10
  }

  steps = reading.steps_of(gathered, 0)
  lax = Rules { budget: 10, skips_unsupported: true }
  promises.skipping_changes_only_the_undecided(gathered, 10, family, ip, [0], steps, 0)
  promises.only_the_lookups_needed_count(gathered, lax, what_if_rules, family, ip, [0], steps, 0)
}

spec fn has_result(verdict: Verdict, answer: Answer) -> Bool {
  verdict.outcome == answer.outcome and verdict.lookups == answer.lookups
}

// This is `Fate.is_right` without the chains, which a group shortens, and with the heading.
spec fn suits(fate: Fate, gathered: [Policy], family: Family, ip: Int) -> Bool {
  real = real_answer(gathered, family, ip)
  has_result(fate.verdict, real)
    and (fate.what_if is not none) == (real.outcome is :out_of_lookups | :undecided)
    and (if fate.what_if is some(meant) { has_result(meant, meant_answer(gathered, family, ip)) })
    and fate.standing() == standing_of(gathered, family, ip)
}

spec fn times_listed(spans: [Span], family: Family, ip: Int) -> Int {
  spans.count(span => holds(span, family, ip))
}

// Drops a chain's final ip4 or ip6 term, so that the networks that one policy lists share a group.
fn without_network(gathered: [Policy], verdict: Verdict) -> Verdict {
  if verdict.chain.last() is some(at) and gathered[at.policy].steps[at.step].action is :network(_) {
    return Verdict { ..verdict, chain: verdict.chain[..verdict.chain.size - 1] }
  }

  verdict
}

fn shared_fate(gathered: [Policy], part: Part) -> Fate {
  proved require part.is_right(gathered)
  claim every family: Family {
    every ip: i128 {
      if holds(part.span, family, ip) { suits(result, gathered, family, ip) }
    }
  }

  prove every ip: i128 {
    if real_answer(gathered, part.span.family, ip).outcome is :out_of_lookups {
      meant_answer(gathered, part.span.family, ip).lookups > 10
    }
  } by {
    reading_on_costs_more(gathered, part.span.family, ip)
  }

  Fate {
    verdict: without_network(gathered, part.fate.verdict),
    what_if: part.fate.what_if.map(verdict => without_network(gathered, verdict)),
  }
}

// Spans arrive in order, so only the last one can touch the new one.
fn add_span(edit spans: List<Span>, span: Span) {
  claim every family: Family {
    every ip: i128 {
      times_listed(spans, family, ip)
        == times_listed(old spans, family, ip) + if holds(span, family, ip) { 1 } else { 0 }
    }
  }

  if spans.last() is some(last) and last.family == span.family and last.last + 1 == span.first {
    spans[spans.size - 1] = Span { ..last, last: span.last }
  } else {
    spans.push(span)
  }
}

// The group has a range, and each of its ranges begins or ends with some sender's address.
spec fn Group.is_about_senders(self) -> Bool {
  @spans.size > 0 and every span in @spans {
    is_sender(span.family, span.first) or is_sender(span.family, span.last)
  }
}

// A range of only IPv4-mapped addresses has no senders, since those are among the IPv4 ones.
fn without_mapped(spans: [Span]) -> List<Span> {
  claim every span in result { spans.has(span) and not span.is_mapped() }
  claim every family: Family {
    every ip: i128 {
      times_listed(result, family, ip) <= times_listed(spans, family, ip)
        and if is_sender(family, ip) {
          times_listed(result, family, ip) == times_listed(spans, family, ip)
        }
    }
  }

  spans.filter(span => not span.is_mapped())
}

// The groups are in order of how many lookups they take, with those that pass first.
pub fn groups(gathered: [Policy], parts: [Part]) -> List<Group> {
  proved require cover_everyone(gathered, parts)
  claim every family: Family {
    every ip: i128 {
      times = result.sum(group => times_listed(group.spans, family, ip))
      if is_sender(family, ip) {
        times == 1
      } else {
        times == 0 or (times == 1 and is_address(family, ip))
      }
    }
  }

  claim every group in result {
    every family: Family {
      every ip: i128 {
        if times_listed(group.spans, family, ip) > 0 { suits(group.fate, gathered, family, ip) }
      }
    }
  }

  claim every group in result { group.is_about_senders() }

  var by_fate = Map<Fate, List<Span>>()
  for index, part in parts {
    invariant every family: Family {
      every ip: i128 {
        by_fate.values().sum(spans => times_listed(spans, family, ip))
          == parts[..index].count(done => holds(done.span, family, ip))
      }
    }

    invariant every fate, spans in by_fate {
      every family: Family {
        every ip: i128 {
          if times_listed(spans, family, ip) > 0 {
            is_address(family, ip) and suits(fate, gathered, family, ip)
          }
        }
      }
    }

    add_span(edit by_fate.get_or_insert(shared_fate(gathered, part), []), part.span)
  }

  // Mapped ranges are left out only once they're joined, so that a wider one isn't cut in two.
  var found = List<Group>()
  joined = by_fate.entry_list()
  for index, entry in joined {
    invariant every family: Family {
      every ip: i128 {
        now = found.sum(group => times_listed(group.spans, family, ip))
        was = joined[..index].sum(done => times_listed(done.value, family, ip))
        now == was or (0 <= now < was and not is_sender(family, ip))
      }
    }

    invariant every group in found { group.is_about_senders() }

    prove every span in entry.value {
      times_listed(entry.value, span.family, span.first) > 0
        and times_listed(entry.value, span.family, span.last) > 0
    }

    spans = without_mapped(entry.value)
    if not spans.is_empty() { found.push(Group { fate: entry.key, spans }) }
  }

  found.sorted_by(group => {
    meant = group.fate.what_if else group.fate.verdict
    (group.fate.verdict.lookups, meant.lookups, meant.outcome is not :matched(:pass))
  })
}
