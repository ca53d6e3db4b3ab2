// The town sews one new coat for each that goes to the quilt, and no more. So the only way to
// clothe more children is to get the spare coats out of the attics.
import random { Rng }
import ./town { Town }

const coats_per_hundred_children = 135

pub fn supply(town: Town) -> Int { town.children.size * coats_per_hundred_children / 100 }

// Each is sewn at the home of a child who has no coat, in that child's size.
pub fn replace_worn_out(edit town: Town, edit rng: Rng) {
  var coatless = List<Size>()
  for child, held in town.coat_of {
    if held is none { coatless.push(child) }
  }

  rng.shuffle(edit coatless)
  for id in coatless {
    if town.coats.size - town.quilt.size >= supply(town) { return }
    child = town.children[id]
    town.sew(child.home, child.size(), 16 + rng.below(20))
  }
}
