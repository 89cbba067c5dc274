// Lists the loops and faulty terms, in every policy that the domain leads to, whether or not
// an address would get that far.
import ./chains
import ./loops
import ./policies { Policy, Position }

pub table Kind | heading: Str                    | singular: Str                | plural: Str {
  in_loop      | "Loops"                         | "loop"                       | "loops"
  broken       | "Broken includes and redirects" | "broken include or redirect" | "broken includes or redirects"
  invalid      | "Invalid terms"                 | "invalid term"               | "invalid terms"
  unsupported  | "Unsupported terms"             | "unsupported term"           | "unsupported terms"
  warning      | "Warnings"                      | "warning"                    | "warnings"
}

pub data Problem { kind: Kind, chain: Text, message: Text }

fn problem_at(gathered: [Policy], policy: Size, term: Str, kind: Kind, message: Str) -> Problem {
  lead = chains.describe(gathered, chains.to_policy(gathered, policy))
  Problem { kind, chain: "{lead} -> {term}", message }
}

fn invalid_message(reason: Str) -> Text {
  "{reason} (a strict receiver rejects this whole record, even for addresses that match earlier)"
}

fn loop_problem(gathered: [Policy], chain: [Position]) -> Problem {
  last = chain[chain.size - 1]
  start = gathered[last.policy].steps[last.step].action.target() else panic("a loop closes")
  message = "this leads back to {gathered[start].domain}"
  Problem { kind: :in_loop, chain: chains.describe(gathered, chain), message }
}

pub fn find(gathered: [Policy], found_loops: loops.Loops) -> List<Problem> {
  var found = found_loops.chains.map(chain => loop_problem(gathered, chain))
  for number, policy in gathered {
    for step in policy.steps {
      (kind, message) = match step.action {
        :broken(reason) => (Kind.broken, reason)
        :invalid(reason) => (Kind.invalid, invalid_message(reason))
        :unsupported(feature) => (Kind.unsupported, "this tool doesn't evaluate {feature}")
        :all | :network(_) | :hosts(_) | :include(_) | :redirect(_) | :other_modifier => continue
      }

      found.push(problem_at(gathered, number, step.text, kind, message))
    }

    for term in policy.unread {
      if term.meaning is :invalid(reason) {
        found.push(problem_at(gathered, number, term.text, :invalid, invalid_message(reason)))
      }
    }

    for warning in policy.warnings {
      found.push(problem_at(gathered, number, warning.term, :warning, warning.message))
    }
  }

  found
}
