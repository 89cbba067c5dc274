// Which addresses are senders, and how each should fare, in the words that other files' claims use.
// None of this is built.
import ./addresses { Family, is_mapped_address }
import ./fates { Standing }
import ./policies { Policy }
import ./reading { Answer, Place }
import ./receiver { Rules }

pub spec fn is_address(family: Family, ip: Int) -> Bool { family is :v6 or 0 <= ip < 1 << 32 }

// A sender with an IPv4-mapped address is an IPv4 sender.
pub spec fn is_sender(family: Family, ip: Int) -> Bool {
  is_address(family, ip) and not is_mapped_address(family, ip)
}

// The budgets are spelled out in these, so that the claims don't take them from the code.
pub spec fn real_answer(gathered: [Policy], family: Family, ip: Int) -> Answer {
  reading.answer(gathered, Rules { budget: 10, skips_unsupported: false }, family, ip)
}

pub spec fn meant_answer(gathered: [Policy], family: Family, ip: Int) -> Answer {
  reading.answer(gathered, Rules { budget: 100, skips_unsupported: true }, family, ip)
}

pub spec fn real_places(gathered: [Policy], family: Family, ip: Int) -> [Place] {
  reading.all_places_read(gathered, Rules { budget: 10, skips_unsupported: false }, family, ip)
}

pub spec fn real_lookups(gathered: [Policy], family: Family, ip: Int) -> [Place] {
  reading.all_lookups_made(gathered, Rules { budget: 10, skips_unsupported: false }, family, ip)
}

// Says which heading an address belongs under, from the two answers alone.
pub spec fn standing_of(gathered: [Policy], family: Family, ip: Int) -> Standing {
  meant = meant_answer(gathered, family, ip)
  is_authorized = meant.outcome is :matched(:pass)
  match real_answer(gathered, family, ip).outcome {
    :out_of_lookups => if is_authorized { :starved } else { :out_of_lookups }
    :undecided => if is_authorized and meant.lookups > 10 { :at_risk } else { :undecided }
    :in_loop | :broken | :invalid => :in_error
    :matched(_) | :no_match => :answered
  }
}
