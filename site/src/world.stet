// The town as it lives through its years.
import random { Rng }
import ./calendar { Chore }
import ./founding
import ./map { Layout }
import ./post { Post }
import ./rules/coat { Stop }
import ./rules/followed { Followed }
import ./rules/matching { offers_no_coat_twice }
import ./rules/routes
import ./rules/sewing
import ./rules/swap
import ./rules/ties { Ties, is_pair }
import ./rules/town { Town }
import ./stage { Stage }

// The page opens in autumn, with coats on their way.
const opening_time = 24.5

// The coat that goes first, and its "Onward only" switch.
data Following { coat: Size, is_onward_only: Bool = false }

// `offers` is this autumn's plan until the coats are sent, and `parcels` are the coats on their
// way. `revision` goes up whenever the picture has to be worked out again.
pub type World {
  pub readonly layout: Layout,
  pub readonly ties: Ties,
  pub readonly tied_at: Map<(Size, Size), F64> = Map(),
  pub readonly town: Town,
  pub readonly households: List<List<Size>>,
  pub readonly stage: Stage,
  pub readonly offers: List<Size?> = [],
  pub readonly post: Post = Post(),
  pub readonly clock: F64 = 0.0,
  pub readonly revision: Int = 0,
  following: Following? = none,
  parcels: List<Size> = [],
  rng: Rng,
}
  claim @town.has_households(@households)
  claim routes.are_unbroken(@town)
  // No coat that's on its way is forgotten.
  claim every id, coat in @town.coats {
    if coat.place is :on_the_way(_, _) { @parcels.has(id) }
  }
  // Whatever the page does, coats keep their pasts, and only cross ties that stand at the time.
  claim every method { @town.remembers(old @town) }
  claim every method { routes.keep_to(@ties, old @town, @town) }
  claim every method except [tie, snip] { @ties == old @ties }
  // A child who's offered a coat is sent one, unless the tie that the offer needs is snipped.
  claim offers_no_coat_twice(@offers)
  claim every method except [step, do_chore] { @keeps_promises_of(old self) }
  // A coat is followed until the viewer says otherwise, or it joins the quilt.
  claim if @following?.coat is some(id) {
    id < @town.coats.size and @town.coats[id].place is not :quilt(_)
  }
  claim every method except [follow, stop_following] {
    @following?.coat == (old @following)?.coat
      or (@following is none
        and (old @following)?.coat is some(id)
        and @town.coats[id].place is :quilt(_))
  }
  // Its switch only changes when it's turned.
  claim every method except [follow, set_onward_only] {
    @following is none or @following == old @following
  }

pub spec fn World.keeps_promises_of(self, earlier: World) -> Bool {
  every child in 0..earlier.town.children.size {
    if swap.is_promised(child, earlier.offers, earlier.town, @ties) { @is_provided_for(child) }
  }
}

pub fn World.new(seed: Int) -> World {
  claim routes.all_keep_to(result.ties, result.town)

  var rng = random.new(seed)
  layout = Layout(edit rng)
  ties = founding.old_ties(layout, edit rng)
  town = founding.settle(layout, ties, edit rng)
  var world = World {
    stage: Stage(town, layout),
    households: town.households(),
    layout,
    ties,
    town,
    rng,
  }

  world.step(opening_time)
  world
}

// A long step does just what many short ones would.
pub fn World.step(edit self, seconds: F64) {
  spec due = calendar.chores_between(old @clock, old @clock + seconds)

  // It does just the chores that the calendar lists, in their order.
  claim World.do_chore.calls.size == due.size
  claim before World.do_chore(_, chore) {
    due.get(World.do_chore.calls.size) is some((_, next)) and next == chore
  }

  claim identical(@clock, old @clock + seconds)

  end = @clock + seconds
  for (time, chore) in calendar.chores_between(@clock, end) {
    @pass_time(time)
    @do_chore(chore)
  }

  @pass_time(end)
}

fn World.pass_time(edit self, until: F64) {
  claim identical(@clock, until) and @town.coat_of == (old @town).coat_of

  @clock = until
  cut_before = @cut_ties().size
  for at, id in replace(edit @parcels, []) {
    invariant every other, coat in @town.coats {
      if coat.place is :on_the_way(_, _) { @parcels.has(other) or (old @parcels)[at..].has(other) }
    }

    if @stage.coats[id].arrives <= F32(until) { @town.deliver(id) } else { @parcels.push(id) }
  }

  if @cut_ties().size != cut_before { @revision += 1 }
}

fn World.do_chore(edit self, chore: Chore) {
  claim if chore == :mend {
    @town.is_at_rest() and @has_counted_every_coat_sent(old @town)
  }

  claim if chore == :offer { swap.is_best(@offers, @town, @ties) }
  claim if chore == :send { swap.sends_the_most(@ties, old @town, @town) }
  claim if chore == :send { @keeps_promises_of(old self) and @offers.is_empty() }
  claim if chore == :offer { @puts_followed_first(@offers, old self) }
  claim if chore == :send { @has_sent_followed_first(old self) }

  // The stage lands every coat by spring. The chores that need that make sure of it, so that the
  // town's rules don't rest on the picture's timing.
  match chore {
    :mend => {
      @town.deliver_all()
      @town.end_winter()
      @post = Post()
      if @following?.coat is some(id) and @town.coats[id].place is :quilt(_) { @following = none }
    }
    :grow => {
      @town.deliver_all()
      @town.grow(edit @rng)
    }
    :sew => sewing.replace_worn_out(edit @town, edit @rng)
    :offer => @make_offers(chore.spread)
    :send => @send_coats()
  }

  @restage(chore.spread)
}

// The winter counts every coat that had a child. One that was still on its way has that year on its
// journey, and the winter's scuffs.
spec fn World.has_counted_every_coat_sent(self, before: Town) -> Bool {
  @town.winters == before.winters + [before.coats.count(coat => coat.owner() is not none)]
    and every id, coat in before.coats {
      if coat.place is :on_the_way(_, to) {
        child = before.children[to]
        @town.coats[id].scuffs == coat.scuffs + child.roughness
          and @town.coats[id].journey.last()
            == Stop { year: before.year, house: child.home, wearer: child.name }
      }
    }
}

// Ties two houses, and returns how many more children that clothes this year. It returns none if
// they're the same house, or were tied already.
pub fn World.tie(edit self, a: Size, b: Size) -> Int? {
  claim (result is none) == (a == b or (old @ties).has(a, b))
  claim if result is none {
    @town == old @town and @offers == old @offers
  } else {
    @has_matched_again(old self)
  }

  claim every x: Size {
    every y: Size {
      @ties.has(x, y) == ((old @ties).has(x, y) or (a != b and is_pair(x, y, a, b)))
    }
  }

  if not @ties.tie(a, b) { return none }
  @tied_at[(min(a, b), max(a, b))] = @clock
  before = @provided_for()
  @match_again()
  @provided_for() - before
}

// A coat that's already on its way along the tie still arrives.
pub fn World.snip(edit self, a: Size, b: Size) {
  claim @has_matched_again(old self)
  claim every x: Size {
    every y: Size {
      @ties.has(x, y) == ((old @ties).has(x, y) and not is_pair(x, y, a, b))
    }
  }

  @ties.snip(a, b)
  @match_again()
}

// Follows a coat in place of any other, unless it's in the quilt.
pub fn World.follow(edit self, id: Size) {
  require id < @town.coats.size
  claim if (old @town).coats[id].place is :quilt(_) {
    identical(self, old self)
  } else {
    @following == Following { coat: id, is_onward_only: false } and @has_matched_again(old self)
  }

  if @town.coats[id].place is :quilt(_) { return }
  @following = Following { coat: id }
  @match_again()
}

// Sets whether the followed coat waits for a new house.
pub fn World.set_onward_only(edit self, is_on: Bool) {
  claim if @following is some(following) { following.is_onward_only == is_on }
  claim @has_matched_again(old self)

  if edit @following is some(following) { following.is_onward_only = is_on }
  @match_again()
}

pub fn World.stop_following(edit self) {
  claim identical(self, World { ..old self, following: none, revision: @revision })

  @following = none
  @revision += 1
}

pub fn World.followed(self) -> Size? { @following?.coat }

pub fn World.is_onward_only(self) -> Bool { @following?.is_onward_only else false }

// The followed coat as the swap sees it, which is only while it's in an attic.
pub fn World.first_in_line(self) -> Followed? { in_its_attic(@following, @town, @layout) }

fn in_its_attic(following: Following?, town: Town, layout: Layout) -> Followed? {
  claim if result is some(followed) {
    following == Following { coat: followed.coat, is_onward_only: followed.is_onward_only }
  }

  Following { coat, is_onward_only } = try following
  :attic(house) = town.coats[coat].place else return none
  Followed {
    coat,
    meters: List.filled_by(town.house_count, to => layout.meters_between(house, to)),
    is_onward_only,
  }
}

// Of the fair ways to go on from the earlier offers, the plan is the best for the followed coat.
pub spec fn World.puts_followed_first(self, plan: [Size?], earlier: World) -> Bool {
  followed = in_its_attic(@following, earlier.town, earlier.layout)
  swap.puts_first(plan, followed, earlier.offers, earlier.town, @ties)
}

pub spec fn World.has_sent_followed_first(self, earlier: World) -> Bool {
  any plan: List<Size?> {
    @puts_followed_first(plan, earlier)
      and swap.is_fair(plan, earlier.offers, earlier.town, @ties)
      and every child, offer in plan { offer is none or @town.coat_of[child] == offer }
  }
}

// The ties that have been snipped but still carry a coat, each with its lower-numbered house first.
pub fn World.cut_ties(self) -> Set<(Size, Size)> {
  claim every (a, b) in result { a < b and not @ties.has(a, b) and @is_carrying(a, b) }

  // No coat is between two houses with neither a tie nor a cut one to carry it.
  claim every coat in @town.coats {
    if coat.place is :on_the_way(from, child) {
      to = @town.children[child].home
      from == to or @ties.has(from, to) or result.has((from, to)) or result.has((to, from))
    }
  }

  var cut = Set<(Size, Size)>()
  for id in @parcels {
    :on_the_way(from, child) = @town.coats[id].place else continue
    to = @town.children[child].home
    if from != to and not @ties.has(from, to) { cut.add((min(from, to), max(from, to))) }
  }

  cut
}

pub spec fn World.is_carrying(self, a: Size, b: Size) -> Bool {
  any coat in @town.coats {
    coat.place is :on_the_way(from, child) and is_pair(from, @town.children[child].home, a, b)
  }
}

// While the swap is on, it has clothed as many as the ties now allow, and the followed coat first.
pub spec fn World.has_matched_again(self, earlier: World) -> Bool {
  match calendar.swap_at(@clock) {
    :closed => @town == earlier.town
    :offering => @town == earlier.town
      and swap.is_best(@offers, @town, @ties)
      and @puts_followed_first(@offers, earlier)
    :sending =>
      swap.sends_the_most(@ties, earlier.town, @town) and @has_sent_followed_first(earlier)
  }
}

fn World.match_again(edit self) {
  claim @has_matched_again(old self)

  match calendar.swap_at(@clock) {
    :closed => {}
    :offering => @make_offers(0.6)
    :sending => @send_coats()
  }

  @restage(1)
}

// Whether the child has a coat, or one that's on its way or on offer.
pub fn World.is_provided_for(self, child: Size) -> Bool {
  @town.coat_of[child] is not none or @offers.get(child) is some(some(_))
}

pub fn World.provided_for(self) -> Int {
  @households.sum(household => household.count(child => @is_provided_for(child)))
}

// The letters go out over `spread` seconds.
fn World.make_offers(edit self, spread: F32) {
  matching = swap.make_offers(@town, @ties, @offers, @first_in_line())
  @post.announce(matching, @town, @layout, @stage, F32(@clock), spread)
  @offers = matching.plan
}

fn World.send_coats(edit self) {
  claim swap.sends_the_most(@ties, old @town, @town) and @has_sent_followed_first(old self)

  followed = @first_in_line()
  plan = swap.send_coats(edit @town, @ties, @offers, followed)
  for child, offer in plan {
    invariant every done in 0..child {
      if plan[done] is some(id) { @parcels.has(id) }
    }

    if offer is some(id) { @parcels.push(id) }
  }

  @offers = []
}

fn World.restage(edit self, spread: F32) {
  claim identical(@town, old @town) and identical(@ties, old @ties)

  @stage.catch_up(@town, @layout, @clock, spread)
  @revision += 1
}
