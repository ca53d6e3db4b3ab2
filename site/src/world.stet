// The town as it lives through its years.
import random { Rng }
import ./founding
import ./map { Layout }
import ./rules/ties { Ties }
import ./rules/town { Town }

// The page opens in autumn, just as the coats set off.
const opening_time = 23.5

// `revision` goes up whenever anything but the clock changes.
pub type World {
  pub readonly layout: Layout,
  pub readonly ties: Ties,
  pub readonly town: Town,
  pub readonly households: List<List<Size>>,
  pub readonly clock: F64 = 0.0,
  pub readonly revision: Int = 0,
  rng: Rng,
}

pub fn World.new(seed: Int) -> World {
  var rng = random.new(seed)
  layout = Layout(edit rng)
  ties = founding.old_ties(layout, edit rng)
  town = founding.settle(layout, ties, edit rng)
  var world = World { layout, ties, households: town.households(), town, rng }
  world.step(opening_time)
  world
}

pub fn World.step(edit self, seconds: F64) { @clock += seconds }
