// A coat's journey in words.
import shading { Vec2 }
import ./draw/coats
import ./journey
import ./names
import ./outlook { Fate }
import ./rules/coat { Place }
import ./rules/town { Town }
import ./world { World }

pub data Wearer { name: Text, year: Int }

// A label for a roof, with the numbers of the wearers who lived under it.
pub data Marker { key house: Size, at: Vec2, label: Text }

pub data Story {
  title: Text,
  totals: Text,
  beginning: Text,
  wearers: List<Wearer>,
  ending: Text,
  markers: List<Marker>,
  is_stranded: Bool,
  can_be_followed: Bool,
}

pub fn Story.new(world: World, id: Size) -> Story {
  coat = world.town.coats[id]
  fabric = coats.fabric_of(world, id)
  children = coat.journey.size.with_noun("child", "children")
  patches = coat.patches().with_noun("patch", "patches")
  Story {
    title: "The {fabric.description()} coat",
    totals: "Size {coat.size} · {children} · {patches} · {distance(journey.meters(world, id))}",
    beginning: "Sewn by the {names.surname(coat.sewn_at)}s in year {coat.sewn_in}.",
    wearers: coat.journey.map(stop => Wearer {
      name: names.full(stop.wearer, stop.house),
      year: stop.year,
    }),
    ending: whereabouts(coat.place, world.town),
    markers: markers(world, id),
    is_stranded: is_stranded(world, id),
    can_be_followed: coat.place is not :quilt(_),
  }
}

// Whether the coat could still travel, but is in a house that has no ties.
fn is_stranded(world: World, id: Size) -> Bool {
  house = journey.houses(world, id).last() else never
  world.town.coats[id].place is not :quilt(_) and world.ties.kin[house].is_empty()
}

fn distance(meters: Int) -> Text {
  if meters < 1000 { "{meters} m" } else { "{(F64(meters) / 1000.0).to_fixed(1)} km" }
}

fn whereabouts(place: Place, town: Town) -> Text {
  match place {
    :worn(child) => "Now it's keeping {names.given(town.children[child].name)} warm."
    :attic(house) => "Now it's waiting in the {names.surname(house)}s' attic."
    :on_the_way(_, to) => "Now it's on its way to {full_name(to, town)}."
    :quilt(square) => "Worn out, it's now square {(square + 1).with_commas()} of the quilt."
  }
}

pub fn forecast(fate: Fate, town: Town) -> Text {
  match fate {
    :goes_to(child) => "As things stand, {full_name(child, town)} will get it."
    :must_go_back_to(child) => "As things stand, {full_name(child, town)} will get it. It can't wait, or a child would go cold."
    :waits_for_a_new_house => "It's waiting for a new house."
    :needed_by_nobody => "Nobody in reach needs it."
  }
}

fn full_name(child: Size, town: Town) -> Text {
  names.full(town.children[child].name, town.children[child].home)
}

fn markers(world: World, id: Size) -> List<Marker> {
  var numbers = Map<Size, List<Text>>()
  for turn, stop in world.town.coats[id].journey {
    numbers.get_or_insert(stop.house, []).push("{turn + 1}")
  }

  numbers.map((house, turns) => Marker {
    house,
    at: world.layout.houses[house].knot(),
    label: turns.join(", "),
  })
}
