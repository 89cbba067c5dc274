// Makes one list of a domain's terms, with each redirect replaced by the terms of its target.
import ./flat_terms { Term }
import ./policies { Policy, Position }
import ./spf

pub data Inlined {
  terms: List<Term> = [],      // in the order of reading
  redirects: List<Text> = [],  // those that were replaced
  left_out: List<Text> = [],   // record by record, as written
}

// Says whether a value of --keep names this term.
pub fn names(wanted: Str, term: Str) -> Bool {
  spf.cut_sign(wanted).1.equals_no_case_ascii(spf.cut_sign(term).1)
}

// A redirect that `keep` names stays, as the last term. The policies must have no loop.
pub fn inline_redirects(gathered: [Policy], keep: [Text]) -> Inlined {
  var inlined = Inlined {}, next: Size? = 0
  while next.take() is some(number) {
    policy = gathered[number]
    for index, step in policy.steps {
      is_kept = keep.any(wanted => names(wanted, step.text))
      if step.action is :redirect(target) and not is_kept {
        inlined.redirects.push(step.text)
        next = target
      } else if step.action is not :no_effect(:modifier) {
        inlined.terms.push(Term.of(gathered, Position { policy: number, step: index }, is_kept))
      }
    }

    inlined.left_out.extend(policy.idle)
  }

  inlined
}
