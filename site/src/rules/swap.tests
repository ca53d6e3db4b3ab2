import random
import ./child { Child, CoatSize }

const houses = 4

type House = Int where 0 <= it < houses

// Each child and each coat is a house and a size.
fn town_of(children: [(House, CoatSize)], coats: [(House, CoatSize)]) -> Town {
  var town =
    Town(2000, houses, children.map(((home, size)) => Child { home, height: 780 + 120 * size }))
  for (house, size) in coats { town.sew(house, size, 4) }
  town
}

fn ties_of(pairs: [(House, House)]) -> Ties {
  var ties = Ties(houses)
  for (a, b) in pairs { ties.tie(a, b) }
  ties
}

test "a coat crosses one tie, but not two" {
  var town = town_of([(2, 3)], [(0, 3)])
  expect send_coats(edit town, ties_of([(0, 1), (1, 2)]), []) == [none]
  expect send_coats(edit town, ties_of([(0, 2)]), []) == [0]
  expect town.coats[0].place == :on_the_way(0, 0)
}

test "a child's own attic needs no tie, and only the right size will do" {
  var town = town_of([(1, 3), (1, 5)], [(1, 2), (1, 4), (1, 3)])
  expect send_coats(edit town, ties_of([]), []) == [2, none]
}

test "a new tie reshuffles an earlier offer to clothe one more" {
  town = town_of([(0, 2), (2, 2)], [(0, 2), (1, 2)])
  earlier = make_offers(town, ties_of([(0, 1)]), []).plan
  expect earlier == [1, none]
  expect make_offers(town, ties_of([(0, 1), (1, 2)]), earlier).plan == [0, 1]
}

test "a coat that's new to the house is offered before one that has been there" {
  var town = Town(2000, houses, [
    Child { home: 0, height: 930, growth: 70 },
    Child { home: 1, height: 1070 },
  ])
  var rng = random.new(1)
  ties = ties_of([(0, 2), (0, 1)])
  town.sew(0, 2, 9)
  expect send_coats(edit town, ties, []) == [none, 0]
  town.deliver(0)
  town.grow(edit rng)
  town.sew(2, 2, 9)
  expect send_coats(edit town, ties, []) == [1, none]
}

test "a coat that was worn in a house isn't new to it, though it was sewn elsewhere" {
  // The children are size 2 one after another, in houses 0, 1 and 0 again.
  var town = Town(2000, houses, [
    Child { home: 0, height: 1070 },
    Child { home: 1, height: 950, growth: 100 },
    Child { home: 0, height: 850 },
  ])
  var rng = random.new(1)
  ties = ties_of([(0, 2), (0, 1)])
  town.sew(1, 2, 9)
  for wearer in 0..2 {
    expect send_coats(edit town, ties, [])[wearer] == 0
    town.deliver(0)
    town.grow(edit rng)
  }

  town.sew(2, 2, 9)
  expect send_coats(edit town, ties, []) == [none, none, 1]
}

test "among coats that are new to the house, the newest tie's is offered first" {
  town = town_of([(0, 2)], [(1, 2), (2, 2)])
  expect make_offers(town, ties_of([(0, 1), (0, 2)]), []).plan == [1]
  expect make_offers(town, ties_of([(0, 2), (0, 1)]), []).plan == [0]
}

test "an offer lapses if its tie is snipped" {
  var town = town_of([(0, 2)], [(1, 2)])
  expect send_coats(edit town, ties_of([]), [0]) == [none]
}

test "year after year, nobody is left cold while a coat that fits is within reach" (
  children: List<(House, CoatSize)>,
  coats: List<(House, CoatSize)>,
  pairs: List<(House, House)>,
) {
  var town = town_of(children, coats), rng = random.new(1)
  ties = ties_of(pairs)
  for _ in 0..4 {
    for offer in send_coats(edit town, ties, []) {
      if offer is some(id) { town.deliver(id) }
    }

    for at, child in town.children {
      for coat in town.coats {
        :attic(house) = coat.place else continue
        is_near =
          house == child.home or pairs.has((house, child.home)) or pairs.has((child.home, house))
        expect not (is_near and coat.size == child.size() and town.coat_of[at] is none)
      }
    }

    town.end_winter()
    town.grow(edit rng)
  }
}

// Coat 0 was sewn in house 0, and is in house 1's attic. It's of size 2, and so are these children,
// each of whom is a house and a height. Returns the one of them who's sent it. There's another
// coat of that size in each of the `spares` attics.
fn sent_to(
  children: [(House, Int)],
  meters: List<Int>,
  is_onward_only: Bool = false,
  spares: [House] = [],
) -> Int? {
  waiting = children.map(((home, height)) => Child { home, height, growth: 0 })
  var town = Town(2000, houses, waiting + [Child { home: 1, height: 1070 }]), rng = random.new(1)
  ties = ties_of([(1, 0), (1, 2), (1, 3)])
  town.sew(0, 2, 9)
  town.send(0, children.size, ties)
  town.deliver(0)
  town.grow(edit rng)
  for house in spares { town.sew(house, 2, 9) }
  send_coats(edit town, ties, [], Followed { coat: 0, meters, is_onward_only }).find(0)
}

test "a followed coat goes to a new house, then the farthest, then the lowest, and to its tallest" {
  expect sent_to([(1, 1070), (0, 1070), (2, 960)], [90, 0, 10, 20]) == 2
  expect sent_to([(1, 1070), (0, 960)], [90, 0, 10, 20]) == 1
  expect sent_to([(2, 1070), (3, 960)], [90, 0, 10, 20]) == 1
  expect sent_to([(3, 1070), (2, 960)], [90, 0, 20, 20]) == 1
  expect sent_to([(3, 960), (3, 1000), (3, 999)], [90, 0, 10, 20]) == 1
  expect sent_to([(1, 1000)], [90, 0, 10, 20]) == 0
  expect sent_to([(3, 900)], [90, 0, 10, 20]) is none
}

fn sent_onward_to(children: [(House, Int)], spares: [House]) -> Int? {
  sent_to(children, [90, 0, 10, 20], is_onward_only: true, spares: spares)
}

test "a coat that's to go onward lets another go to its own house, or to one that it has left" {
  home: House = each(0, 1)
  expect sent_to([(home, 1000)], [90, 0, 10, 20], spares: [1]) == 0
  expect sent_onward_to([(home, 1000)], [1]) is none
}

test "a coat that's to go onward chooses among new houses as any followed coat does" {
  expect sent_onward_to([(0, 1070), (2, 1070), (3, 960), (3, 1000)], [1, 1, 1, 1]) == 3
}

test "a coat that's to go onward goes back, and to the best child, if no other can go instead" {
  expect sent_onward_to([(0, 1000)], []) == 0
  expect sent_onward_to([(0, 1000)], [2]) == 0
  expect sent_onward_to([(1, 1070), (0, 960)], [1]) == 1

  // The child in the new house has a coat at home, which can't reach the other.
  expect sent_onward_to([(2, 1000), (0, 1000)], [2]) == 1
}
