// Where a strict receiver has cause to stop, stated of one address's plain reading. None of this is
// built: strict.stet is proved to agree with it.
import ./addresses { Family }
import ./edits
import ./policies { Policy, Position }
import ./reading { Place, target_at }
import ./receiver { Rules }
import ./senders
import ./strict { Reason, Stop }

pub spec fn finds_nothing(gathered: [Policy], family: Family, place: Place) -> Bool {
  reading.step_at(gathered, place)?.action is some(:hosts(found)) and found.empty_for.has(family)
}

// The limits are spelled out, so that the claims don't take them from the code.
pub spec fn is_third_empty(
  gathered: [Policy],
  family: Family,
  lookups: [Place],
  index: Int,
) -> Bool {
  0 <= index < min(lookups.size, 10)
    and finds_nothing(gathered, family, lookups[index])
    and lookups[..index].count(place => finds_nothing(gathered, family, place)) == 2
}

pub spec fn is_third_empty_for(gathered: [Policy], family: Family, ip: Int, at: Position) -> Bool {
  lookups = senders.real_lookups(gathered, family, ip)
  any index in 0..lookups.size {
    is_third_empty(gathered, family, lookups, index)
      and lookups[index] == Place { policy: at.policy, index: at.step }
  }
}

pub spec fn invalid_term_in(gathered: [Policy], policy: Size) -> Text? {
  if policy < gathered.size { gathered[policy].first_invalid } else { none }
}

// Says whether the reason holds of the `a` or `mx` that's at this index of an address's lookups.
pub spec fn holds_of_lookup(
  gathered: [Policy],
  family: Family,
  lookups: [Place],
  index: Int,
  reason: Reason,
) -> Bool {
  0 <= index < lookups.size
    and reading.step_at(gathered, lookups[index])?.action is some(:hosts(found))
    and match reason {
      :invalid_term => false
      :many_hosts => any trouble in found.troubles { trouble is :many_hosts(_, _) }
      :alias_loop => any trouble in found.troubles { trouble is :alias_loop(_) }
      :third_empty => is_third_empty(gathered, family, lookups, index)
    }
}

// The stop is in a record that the address enters, or at a lookup that it makes.
pub spec fn is_met(stop: Stop, gathered: [Policy], family: Family, ip: Int) -> Bool {
  lookups = senders.real_lookups(gathered, family, ip)
  if stop.reason is :invalid_term {
    any place in senders.real_places(gathered, family, ip) {
      invalid_term_in(gathered, place.policy) == stop.term
    }
  } else {
    any index, place in lookups {
      reading.step_at(gathered, place)?.text == stop.term
        and holds_of_lookup(gathered, family, lookups, index, stop.reason)
    }
  }
}

// No record that the address enters has an invalid term, and no reason holds of any of its lookups.
pub spec fn meets_no_stop(gathered: [Policy], family: Family, ip: Int) -> Bool {
  lookups = senders.real_lookups(gathered, family, ip)
  (every place in senders.real_places(gathered, family, ip) {
    invalid_term_in(gathered, place.policy) is none
  })
    and every index in 0..lookups.size {
      every reason: Reason {
        not holds_of_lookup(gathered, family, lookups, index, reason)
      }
    }
}

// Unless it runs out or meets a loop, the address enters the domain's own policy, and just those
// others that its lookups lead to.
pub spec fn enters_by_lookups(gathered: [Policy], family: Family, ip: Int) -> Bool {
  places = senders.real_places(gathered, family, ip)
  lookups = senders.real_lookups(gathered, family, ip)
  if senders.real_answer(gathered, family, ip).outcome is :out_of_lookups | :in_loop { return true }
  places.has(Place { policy: 0, index: 0 })
    and (every place in places {
      place.policy == 0 or any way in lookups { target_at(gathered, way) == place.policy }
    })
    and every way in lookups {
      if target_at(gathered, way) is some(policy) { places.has(Place { policy, index: 0 }) }
    }
}

pub proof fn entering(gathered: [Policy], family: Family, ip: Int) {
  claim enters_by_lookups(gathered, family, ip)

  start = Place { policy: 0, index: 0 }
  edits.policies_are_entered_by_lookups(gathered, Rules {}, family, ip, [0], start, 0)
}
