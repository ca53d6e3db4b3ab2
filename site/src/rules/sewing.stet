// The town sews one new coat for each that goes to the quilt, and no more. So the only way to
// clothe more children is to get the spare coats out of the attics.
import random { Rng }
import ./coat { Coat }
import ./routes
import ./town { Town }

const coats_per_hundred_children = 135

pub fn supply(town: Town) -> Int { town.children.size * coats_per_hundred_children / 100 }

// Each is sewn at the home of a child who has no coat, in that child's size.
pub fn replace_worn_out(edit town: Town, edit rng: Rng) {
  claim town.remembers(old town) and town.has_routes_of(old town)
  claim town.coat_of == (old town).coat_of and town.quilt == (old town).quilt
  claim every id, coat in town.coats {
    if id < (old town).coats.size { coat == (old town).coats[id] } else { is_new(coat) }
  }

  claim if routes.are_unbroken(old town) { routes.are_unbroken(town) }

  // It makes up the supply, as far as there are children with no coat.
  spec shortfall = max(supply(old town) - ((old town).coats.size - (old town).quilt.size), 0)
  claim town.coats.size
    == (old town).coats.size + min(shortfall, town.coat_of.count(held => held is none))

  var coatless = List<Size>()
  for child, held in town.coat_of {
    invariant coatless.size == town.coat_of[..child].count(coat => coat is none)

    if held is none { coatless.push(child) }
  }

  rng.shuffle(edit coatless)
  for sewn, id in coatless {
    invariant town.coats.size == (old town).coats.size + sewn and sewn <= shortfall

    if town.coats.size - town.quilt.size >= supply(town) { return }
    child = town.children[id]
    town.sew(child.home, child.size(), 16 + rng.below(20))
  }
}

spec fn is_new(coat: Coat) -> Bool {
  coat.place == :attic(coat.sewn_at)
    and coat.journey.is_empty()
    and coat.scuffs == 0
    and coat.strength > 0
}
