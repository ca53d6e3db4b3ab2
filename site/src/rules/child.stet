// A made-up child, who grows at a rate of their own.
import random { Rng }

// Heights are in millimeters, and each size of coat fits one band of them.
pub const shortest = 840
const band = 120
pub const size_count = 6
pub const grown_up = shortest + band * size_count

pub type Height = Int where shortest <= it < grown_up
pub type CoatSize = Int where 1 <= it <= size_count

// `name` is a number that the page turns into a name. `growth` is in millimeters a year, and
// `roughness` is how many scuffs the child gives a coat in one winter.
pub data Child { home: Size, name: Size = 0, height: Height, growth: u8 = 65, roughness: u8 = 2 }

pub fn Child.toddler(home: Size, edit rng: Rng) -> Child {
  claim result.home == home and result.size() == 1

  Child {
    home,
    name: rng.below(1_000_000),
    height: shortest + rng.below(60),
    growth: u8(45 + rng.below(45)),
    roughness: u8(1 + rng.below(3)),
  }
}

pub fn Child.size(self) -> CoatSize {
  claim shortest + (result - 1) * band <= @height < shortest + result * band

  (@height - shortest) / band + 1
}

// The child a year later. One who outgrows the largest size leaves, and the household has a toddler
// in their place.
pub fn Child.a_year_on(self, edit rng: Rng) -> Child {
  claim result.home == @home and result.is_a_year_on_from(self)

  height = Height.of(@height + @growth) else return Child.toddler(@home, edit rng)
  Child { ..self, height }
}

pub spec fn Child.is_a_year_on_from(self, earlier: Child) -> Bool {
  if earlier.height + earlier.growth < grown_up {
    @height == earlier.height + earlier.growth and self == Child { ..earlier, height: @height }
  } else {
    @home == earlier.home and @size() == 1
  }
}
