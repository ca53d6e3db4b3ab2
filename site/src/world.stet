// The town as it lives through its years.
import random { Rng }
import ./calendar { Chore }
import ./founding
import ./map { Layout }
import ./post { Post }
import ./rules/sewing
import ./rules/swap
import ./rules/ties { Ties }
import ./rules/town { Town }
import ./stage { Stage }

// The page opens in autumn, with coats on their way.
const opening_time = 24.5

// `offers` is this autumn's plan until the coats are sent, and `parcels` are the coats on their
// way. `revision` goes up whenever the picture has to be worked out again.
pub type World {
  pub readonly layout: Layout,
  pub readonly ties: Ties,
  pub readonly tied_at: Map<(Size, Size), F64> = Map(),
  pub readonly town: Town,
  pub readonly households: List<List<Size>>,
  pub readonly stage: Stage,
  pub readonly offers: List<Size?> = [],
  pub readonly post: Post = Post(),
  pub readonly clock: F64 = 0.0,
  pub readonly revision: Int = 0,
  parcels: List<Size> = [],
  rng: Rng,
}

pub fn World.new(seed: Int) -> World {
  var rng = random.new(seed)
  layout = Layout(edit rng)
  ties = founding.old_ties(layout, edit rng)
  town = founding.settle(layout, ties, edit rng)
  var world = World {
    stage: Stage(town, layout),
    households: town.households(),
    layout,
    ties,
    town,
    rng,
  }

  world.step(opening_time)
  world
}

// A long step does just what many short ones would.
pub fn World.step(edit self, seconds: F64) {
  end = @clock + seconds
  for (time, chore) in calendar.chores_between(@clock, end) {
    @pass_time(time)
    @do_chore(chore)
  }

  @pass_time(end)
}

fn World.pass_time(edit self, until: F64) {
  @clock = until
  for id in replace(edit @parcels, []) {
    if @stage.coats[id].arrives <= F32(until) { @town.deliver(id) } else { @parcels.push(id) }
  }
}

fn World.do_chore(edit self, chore: Chore) {
  match chore {
    :mend => {
      @town.end_winter()
      @post = Post()
    }
    :grow => @town.grow(edit @rng)
    :sew => sewing.replace_worn_out(edit @town, edit @rng)
    :offer => @make_offers(chore.spread)
    :send => @send_coats()
  }

  @restage(chore.spread)
}

// Ties two houses, and returns how many more children that clothes this year. It returns none if
// they're the same house, or were tied already.
pub fn World.tie(edit self, a: Size, b: Size) -> Int? {
  if not @ties.tie(a, b) { return none }
  @tied_at[(min(a, b), max(a, b))] = @clock
  before = @provided_for()
  @match_again()
  @provided_for() - before
}

// A coat that's already on its way along the tie still arrives.
pub fn World.snip(edit self, a: Size, b: Size) {
  @ties.snip(a, b)
  @match_again()
}

fn World.match_again(edit self) {
  match calendar.swap_at(@clock) {
    :closed => {}
    :offering => @make_offers(0.6)
    :sending => @send_coats()
  }

  @restage(1)
}

// Whether the child has a coat, or one that's on its way or on offer.
pub fn World.is_provided_for(self, child: Size) -> Bool {
  @town.coat_of[child] is not none or @offers.get(child) is some(some(_))
}

pub fn World.provided_for(self) -> Int {
  @households.sum(household => household.count(child => @is_provided_for(child)))
}

// The letters go out over `spread` seconds.
fn World.make_offers(edit self, spread: F32) {
  matching = swap.make_offers(@town, @ties, @offers)
  @post.announce(matching, @town, @layout, @stage, F32(@clock), spread)
  @offers = matching.plan
}

fn World.send_coats(edit self) {
  for offer in swap.send_coats(edit @town, @ties, @offers) {
    if offer is some(id) { @parcels.push(id) }
  }

  @offers = []
}

fn World.restage(edit self, spread: F32) {
  @stage.follow(@town, @layout, F32(@clock), spread)
  @revision += 1
}
