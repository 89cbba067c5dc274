// Makes one list of a domain's terms, with each redirect replaced by the terms of its target.
import ./policies { Policy, Step }
import ./spf

// `domain` is the one whose record has the term.
pub data Term { step: Step, meaning: spf.Meaning, domain: Text, is_kept: Bool }

pub data Inlined {
  terms: List<Term> = [],      // in the order of reading
  redirects: List<Text> = [],  // those that were replaced
  left_out: List<Text> = [],   // record by record, as written
}

// Says whether a value of --keep names this term.
pub fn names(wanted: Str, term: Str) -> Bool {
  spf.cut_sign(wanted).1.equals_no_case_ascii(spf.cut_sign(term).1)
}

// A redirect that `keep` names stays, as the last term. The policies must have no loop.
pub fn inline_redirects(gathered: [Policy], keep: [Text]) -> Inlined {
  var inlined = Inlined {}, next: Size? = 0
  while next.take() is some(number) {
    policy = gathered[number]
    record = spf.parse(policy.record)
    for index, term in record.terms {
      step = policy.steps[index]
      is_kept = keep.any(wanted => names(wanted, term.text))
      if step.action is :redirect(target) and not is_kept {
        inlined.redirects.push(term.text)
        next = target
      } else if term.meaning is not :other_modifier {
        inlined.terms.push(Term { step, meaning: term.meaning, domain: policy.domain, is_kept })
      }
    }

    left_out = record.terms.filter(term => term.meaning is :other_modifier) + record.unread
    inlined.left_out.append(left_out.sorted_by(term => term.written_at).map(term => term.text))
  }

  inlined
}
