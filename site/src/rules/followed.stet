// The coat that the viewer follows, and whom it should go to.
import ./town { Town }

// `meters` has how far each house is from the attic that the coat is in. If it `is_onward_only`, it
// would sooner wait there than go back to a house.
pub data Followed { coat: Size, meters: List<Int>, is_onward_only: Bool = false }

pub spec fn Followed.belongs_to(self, town: Town) -> Bool {
  @coat < town.coats.size and @meters.size == town.house_count
}

// The coat goes to the house with the lowest rank.
pub fn Followed.rank(self, house: Size, town: Town) -> (Bool, Int, Size) {
  (town.coats[@coat].has_been_in(house), -@meters[house], house)
}

// Whether it should only go to this house if no other coat can go in its place.
pub fn Followed.avoids(self, house: Size, town: Town) -> Bool {
  require @coat < town.coats.size
  claim result == (@is_onward_only and not @is_new_to(house, town))

  @is_onward_only and town.coats[@coat].has_been_in(house)
}

// Whether it should go to one child sooner than to another.
pub spec fn Followed.prefers(self, one: Size, other: Size, town: Town) -> Bool {
  (a, b) = (town.children[one].home, town.children[other].home)
  if a == b {
    return town.children[one].height > town.children[other].height
  }

  if @is_new_to(a, town) != @is_new_to(b, town) { return @is_new_to(a, town) }
  if @meters[a] != @meters[b] { @meters[a] > @meters[b] } else { a < b }
}

pub spec fn Followed.is_new_to(self, house: Size, town: Town) -> Bool {
  town.coats[@coat].sewn_at != house
    and every stop in town.coats[@coat].journey { stop.house != house }
}

// The children who have the coat among their choices, in the order that it prefers them.
pub fn Followed.queue(self, choices: [List<Size>], town: Town) -> List<Size> {
  proved require @belongs_to(town) and choices.size == town.children.size
  claim every child: Size {
    result.has(child) == (child < choices.size and choices[child].has(@coat))
  }

  claim every later, rival in result {
    every child in result[..later] { not @prefers(rival, child, town) }
  }

  var queue = List<Size>()
  for child, coats in choices {
    if coats.has(@coat) { queue.push(child) }
  }

  queue.sort_by(
    child => (@rank(town.children[child].home, town), -Int(town.children[child].height))
  )
  queue
}
