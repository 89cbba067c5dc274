// Lists the loops and faulty terms, in every policy that the domain leads to, whether or not
// an address would get that far. Only the warnings of empty lookups depend on the addresses.
import ./addresses { Family }
import ./chains
import ./fates { Part }
import ./loops
import ./policies { Policy, Position, is_linked, max_empty_lookups }
import ./strict

pub table Kind | heading: Str                    | singular: Str                | plural: Str {
  in_loop      | "Loops"                         | "loop"                       | "loops"
  broken       | "Broken includes and redirects" | "broken include or redirect" | "broken includes or redirects"
  invalid      | "Invalid terms"                 | "invalid term"               | "invalid terms"
  unsupported  | "Unsupported terms"             | "unsupported term"           | "unsupported terms"
  warning      | "Warnings"                      | "warning"                    | "warnings"
}

// `lead` is the chain to the policy that has the term.
pub data Problem { kind: Kind, lead: List<Position>, term: Text, message: Text }

pub fn Problem.chain(self, gathered: [Policy]) -> Text {
  "{chains.describe(gathered, @lead)} -> {@term}"
}

pub fn has_fault(found: [Problem]) -> Bool {
  found.any(problem => problem.kind is :in_loop | :broken | :invalid)
}

fn problem_at(gathered: [Policy], policy: Size, term: Str, kind: Kind, message: Str) -> Problem {
  Problem { kind, lead: chains.to_policy(gathered, policy), term, message }
}

fn invalid_message(reason: Str) -> Text {
  "{reason} (a strict receiver rejects this whole record, even for addresses that match earlier)"
}

fn loop_problem(gathered: [Policy], chain: [Position]) -> Problem {
  last = chain[chain.size - 1]
  step = gathered[last.policy].steps[last.step]
  start = step.action.target() else panic("a loop closes")
  message = "this leads back to {gathered[start].domain}"
  Problem { kind: :in_loop, lead: chain[..chain.size - 1], term: step.text, message }
}

// If this step of the policy is broken, it's listed with its reason and a chain that leads there.
pub spec fn shows_if_broken(
  gathered: [Policy],
  found: [Problem],
  policy: Size,
  step: policies.Step,
) -> Bool {
  if step.action is :broken(reason) {
    any problem in found {
      problem.kind is :broken
        and problem.term == step.text
        and problem.message == reason
        and chains.is_real(gathered, problem.lead, policy)
    }
  }
}

pub fn find(gathered: [Policy], found_loops: loops.Loops) -> List<Problem> {
  claim if is_linked(gathered) {
    every number, policy in gathered {
      every step in policy.steps { shows_if_broken(gathered, result, number, step) }
    }
  }

  var found = found_loops.chains.map(chain => loop_problem(gathered, chain))
  for number, policy in gathered {
    for step in policy.steps {
      (kind, message) = match step.action {
        :broken(reason) => (Kind.broken, reason)
        :invalid(reason) => (Kind.invalid, invalid_message(reason))
        :unsupported(feature) => (Kind.unsupported, "this tool doesn't evaluate {feature}")
        :all | :network(_) | :hosts(_) | :include(_) | :redirect(_) | :no_effect(_) => continue
      }

      found.push(problem_at(gathered, number, step.text, kind, message))
    }

    for term in policy.unread {
      if term.meaning is :invalid(reason) {
        found.push(problem_at(gathered, number, term.text, :invalid, invalid_message(reason)))
      }
    }

    for warning in policy.warnings() {
      found.push(problem_at(gathered, number, warning.term, :warning, warning.message))
    }
  }

  found
}

pub fn empty_lookup_warnings(gathered: [Policy], parts: [Part]) -> List<Problem> {
  proved require fates.cover_everyone(gathered, parts)

  Family.all.flat_map(family => {
    message = "for some {family.label} senders this is the third lookup that finds nothing, and receivers may reject more than {max_empty_lookups}"
    strict.third_empty_lookups(gathered, parts, family).map(at => {
      problem_at(gathered, at.policy, gathered[at.policy].steps[at.step].text, :warning, message)
    })
  })
}
