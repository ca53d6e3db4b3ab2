// The town's children and every coat that was ever sewn for them. Other modules can only change a
// Town through these methods, so its rules hold whatever they do.
import random { Rng }
import ./child { Child, CoatSize }
import ./coat { Coat, Stop }
import ./routes { route }
import ./ties { Ties }

// `coat_of` has the coat that each child is wearing or waiting for, and `quilt` has the coat that
// each square was cut from. `winters` has how many children were warm in each that has ended.
pub type Town {
  pub readonly year: Int,
  pub readonly house_count: Size,
  pub readonly children: List<Child>,
  pub readonly coat_of: List<Size?>,
  pub readonly coats: List<Coat> = [],
  pub readonly quilt: List<Size> = [],
  pub readonly winters: List<Int> = [],
}
  claim @coat_of.size == @children.size
  claim every child in @children { child.home < @house_count }
  // Every coat is really in the place that it names.
  claim every id, coat in @coats {
    match coat.place {
      :worn(child) | :on_the_way(_, child) => child < @children.size and @coat_of[child] == id
      :attic(house) => house < @house_count
      :quilt(square) => square < @quilt.size and @quilt[square] == id
    }
  }
  // No coat is anywhere else as well.
  claim every child, held in @coat_of {
    if held is some(id) { id < @coats.size and @coats[id].owner() == child }
  }
  claim every square, id in @quilt { id < @coats.size and @coats[id].place == :quilt(square) }
  // Nobody wears or is sent a coat of the wrong size.
  claim every child, held in @coat_of {
    if held is some(id) { @coats[id].size == @children[child].size() }
  }
  // No coat is cut up while there's still wear in it.
  claim every coat in @coats {
    if coat.place is :quilt(_) { coat.scuffs >= coat.strength }
  }
  // Whoever is wearing a coat is the last stop on its journey.
  claim every coat in @coats {
    if coat.place is :worn(child) {
      coat.journey.last() is some(stop)
        and stop.house == @children[child].home
        and stop.wearer == @children[child].name
    }
  }
  claim every pub method { @remembers(old self) }
  // Nothing takes a coat off a child while it fits and has wear in it.
  claim every pub method {
    every id, coat in old @coats {
      if coat.place is :worn(child) and @coats[id].place != coat.place {
        coat.size != @children[child].size() or @coats[id].scuffs >= coat.strength
      }
    }
  }
  // Only sending a coat takes it anywhere new. One that's outgrown on its way would end up in a
  // house that its journey doesn't list, so coats have to be delivered before the children grow.
  claim every pub method except [send, grow] { @has_routes_of(old self) }
  claim every pub method except [grow] {
    if routes.are_unbroken(old self) { routes.are_unbroken(self) }
  }

pub spec fn Town.has_routes_of(self, earlier: Town) -> Bool {
  @coats.size >= earlier.coats.size and every id, coat in @coats {
    route(self, id) == if id < earlier.coats.size { route(earlier, id) } else { [coat.sewn_at] }
  }
}

pub spec fn Town.is_at_rest(self) -> Bool {
  every coat in @coats { coat.place is not :on_the_way(_, _) }
}

// The past is never rewritten: no coat is lost, no square is unpicked, and nobody moves house.
pub spec fn Town.remembers(self, earlier: Town) -> Bool {
  @house_count == earlier.house_count
    and @children.size == earlier.children.size
    and (every id, child in earlier.children { @children[id].home == child.home })
    and @winters.size >= earlier.winters.size
    and (every at, warm in earlier.winters { @winters[at] == warm })
    and @coats.size >= earlier.coats.size
    and every id, coat in earlier.coats { @coats[id].remembers(coat) }
}

pub fn Town.new(year: Int, house_count: Size, take children: List<Child>) -> Town {
  require children.all(child => child.home < house_count)
  claim result.house_count == house_count and result.coats.is_empty()

  Town { year, house_count, coat_of: List.filled(children.size, none), children }
}

// A new coat begins in an attic, and is matched to a child as any other is.
pub fn Town.sew(edit self, house: Size, size: CoatSize, strength: Int) {
  require house < @house_count
  claim @coats.size == old @coats.size + 1 and @coats[..old @coats.size] == old @coats
  claim @coats.last()
    == Coat { size, sewn_in: @year, sewn_at: house, strength, place: :attic(house) }
  claim @children == old @children and @coat_of == old @coat_of and @quilt == old @quilt

  @coats.push(Coat { size, sewn_in: @year, sewn_at: house, strength, place: :attic(house) })
}

// Starts a coat on its way from an attic. Every caller has to prove that it's right for the child.
pub fn Town.send(edit self, id: Size, child: Size, ties: Ties) {
  proved require child < @children.size and @coat_of[child] is none
  proved require id < @coats.size and @coats[id].size == @children[child].size()
  proved require @coats[id].place is :attic(from)
    and (from == @children[child].home or ties.has(@children[child].home, from))
  claim @coats.size == old @coats.size and @children == old @children
  claim @coat_of == (old @coat_of).with_item_at(child, id)
  claim every other, coat in old @coats {
    @coats[other]
      == if other == id and coat.place is :attic(from) {
        Coat { ..coat, place: :on_the_way(from, child) }
      } else {
        coat
      }
  }

  :attic(house) = @coats[id].place else never
  @coats[id].place = :on_the_way(house, child)
  @coat_of[child] = id
}

// Puts a coat on the child who's waiting for it. A coat that isn't on its way stays where it is.
pub fn Town.deliver(edit self, id: Size) {
  require id < @coats.size
  claim @coats.size == old @coats.size and @coat_of == old @coat_of
  claim @children == old @children
  claim every other, coat in old @coats {
    if other == id and coat.place is :on_the_way(_, to) {
      stop = Stop { year: @year, house: @children[to].home, wearer: @children[to].name }
      @coats[id].journey == coat.journey + [stop]
        and @coats[id] == Coat { ..coat, place: :worn(to), journey: @coats[id].journey }
    } else {
      @coats[other] == coat
    }
  }

  :on_the_way(_, to) = @coats[id].place else return
  child = @children[to]
  @coats[id].place = :worn(to)
  @coats[id].journey.push(Stop { year: @year, house: child.home, wearer: child.name })
}

pub fn Town.deliver_all(edit self) {
  claim @is_at_rest() and @coat_of == old @coat_of
  claim @coats.count(coat => coat.place is :worn(_))
    == (old @coats).count(coat => coat.owner() is not none)
  claim every id, coat in old @coats {
    if coat.place is :on_the_way(_, to) {
      stop = Stop { year: @year, house: @children[to].home, wearer: @children[to].name }
      @coats[id].place == :worn(to)
        and @coats[id].scuffs == coat.scuffs
        and @coats[id].journey.last() == stop
    }
  }

  for id in 0..@coats.size { @deliver(id) }
}

// Begins a new year. Each coat that was worn is scuffed, and those past patching go to the quilt.
pub fn Town.end_winter(edit self) {
  claim @coats.size == old @coats.size and @children == old @children
  claim @year == old @year + 1
  claim @winters == old @winters + [(old @coats).count(coat => coat.place is :worn(_))]
  claim every id, coat in old @coats { has_wintered(coat, @coats[id], @children) }

  @winters.push(@census().worn)
  @year += 1
  for child in 0..@children.size {
    invariant every id, coat in old @coats {
      if coat.owner() is some(owner) and owner < child {
        has_wintered(coat, @coats[id], @children)
      } else {
        @coats[id] == coat
      }
    }

    @scuff_coat(child)
  }
}

// A winter only changes a coat that's worn. That stays on its child unless it's worn out.
spec fn has_wintered(before: Coat, after: Coat, children: [Child]) -> Bool {
  :worn(child) = before.place else return after == before
  after == Coat { ..before, scuffs: after.scuffs, place: after.place }
    and after.scuffs == before.scuffs + children[child].roughness
    and if after.scuffs < after.strength {
      after.place == before.place
    } else {
      after.place is :quilt(_)
    }
}

fn Town.scuff_coat(edit self, child: Size) {
  claim @coats.size == old @coats.size

  id = @coat_of[child] else return
  if @coats[id].place is not :worn(_) { return }
  @coats[id].scuffs += @children[child].roughness
  if @coats[id].is_worn_out() {
    @coats[id].place = :quilt(@quilt.size)
    @quilt.push(id)
    @coat_of[child] = none
  }
}

// Every child grows by a year, and each coat that no longer fits goes up to its owner's attic.
pub fn Town.grow(edit self, edit rng: Rng) {
  claim @coats.size == old @coats.size and @quilt == old @quilt
  claim every id, child in old @children { @children[id].is_a_year_on_from(child) }
  claim every id, coat in old @coats { @coats[id] == tried_on(coat, @children) }
  claim if (old self).is_at_rest() { @is_at_rest() and @has_routes_of(old self) }
  claim if (old self).is_at_rest() and routes.are_unbroken(old self) { routes.are_unbroken(self) }

  for child in 0..@children.size {
    invariant every id, before in old @children {
      if id < child { @children[id].is_a_year_on_from(before) } else { @children[id] == before }
    }

    invariant every id, coat in old @coats {
      @coats[id]
        == if coat.owner() is some(owner) and owner < child {
          tried_on(coat, @children)
        } else {
          coat
        }
    }

    @grow_child(child, edit rng)
  }
}

// A coat that still fits stays as it is, and so does one that's nobody's.
spec fn tried_on(coat: Coat, children: [Child]) -> Coat {
  owner = coat.owner() else return coat
  if children[owner].size() == coat.size {
    coat
  } else {
    Coat { ..coat, place: :attic(children[owner].home) }
  }
}

fn Town.grow_child(edit self, child: Size, edit rng: Rng) {
  claim @coats.size == old @coats.size

  grown = @children[child].a_year_on(edit rng)
  if @coat_of[child] is some(id) and @coats[id].size != grown.size() {
    @coats[id].place = :attic(grown.home)
    @coat_of[child] = none
  }

  @children[child] = grown
}

pub fn Town.is_warm(self, child: Size) -> Bool {
  @coat_of[child] is some(id) and @coats[id].place is :worn(_)
}

pub spec fn Town.has_households(self, households: [List<Size>]) -> Bool {
  households.size == @house_count and every house in 0..@house_count {
    every id: Size {
      households[house].has(id) == (id < @children.size and @children[id].home == house)
    }
  }
}

// The children of each house. A toddler takes a grown child's number, so these never change.
pub fn Town.households(self) -> List<List<Size>> {
  claim @has_households(result)

  var households = List.filled(@house_count, List<Size>())
  for id, child in @children { households[child.home].push(id) }
  households
}

pub spec fn Town.has_attics(self, attics: [List<Size>]) -> Bool {
  attics.size == @house_count and every house in 0..@house_count {
    every id: Size {
      attics[house].has(id) == (id < @coats.size and @coats[id].place == :attic(house))
    }
  }
}

// The coats in each house's attic.
pub fn Town.attics(self) -> List<List<Size>> {
  claim @has_attics(result)

  var attics = List.filled(@house_count, List<Size>())
  for id, coat in @coats {
    if coat.place is :attic(house) { attics[house].push(id) }
  }

  attics
}

// How many coats are in each kind of place.
pub data Census { worn: Int = 0, in_attics: Int = 0, on_the_way: Int = 0, in_quilt: Int = 0 }

pub fn Town.census(self) -> Census {
  claim result.worn + result.in_attics + result.on_the_way + result.in_quilt == @coats.size
  claim result.worn == @coats.count(coat => coat.place is :worn(_))
  claim result.in_attics == @coats.count(coat => coat.place is :attic(_))
  claim result.on_the_way == @coats.count(coat => coat.place is :on_the_way(_, _))
  claim result.in_quilt == @coats.count(coat => coat.place is :quilt(_))

  var census = Census {}
  for coat in @coats {
    match coat.place {
      :worn(_) => census.worn += 1
      :attic(_) => census.in_attics += 1
      :on_the_way(_, _) => census.on_the_way += 1
      :quilt(_) => census.in_quilt += 1
    }
  }

  census
}
