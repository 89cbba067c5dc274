// Turns generated worlds into cases that --flatten has work to do on.
import random
import ./flat_model { unsigned }
import ./model
import ./worlds { World, root }

// Drops the terms that would have the policy refused.
pub fn mended(world: World) -> World {
  var changed = copy world
  for domain, terms in world.policies {
    changed.policies[domain] = terms.filter(term => {
      target = model.target_of(term) else return term.meaning is not :mistyped
      world.policies.has(target) and target > domain
    })
  }

  changed
}

// Drops the unsupported terms and has all but `all` pass, so that no network has to stay behind.
fn agreeable(world: World) -> World {
  var changed = copy world
  for _, edit terms in changed.policies {
    terms.retain(term => term.meaning is not :unsupported)
    for edit term in terms {
      if term.meaning is :all { continue }
      term.text = term.text.trim_chars(ascii_set("-~?"))
      term.result = "pass"
    }
  }

  changed
}

// Only about a quarter of these end in new records.
pub const seed_count = 1000

// Returns a sound world, and some of its terms to keep.
pub fn crowded_case(seed: Int, is_agreeable: Bool = false) -> (World, List<Text>) {
  sound = mended(worlds.crowded(seed))
  world = if is_agreeable { agreeable(sound) } else { sound }
  var rng = random.new(seed + 1), keep = List<Text>()
  for term in world.policies[root].filter(term => model.target_of(term) is not none) {
    if rng.chance(0.2) and model.reading_order(world.policies[root]).0.has(term) {
      keep.push(unsigned(term))
    }
  }

  inlined = flat_model.inlined_terms(world, keep)
  (world, keep + inlined.filter(_ => rng.chance(0.05)).map(term => unsigned(term)))
}
