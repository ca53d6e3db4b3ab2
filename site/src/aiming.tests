// Aims at what's drawn over the town: hearts, signposts, the hoop and the ribbon.
import random { Rng }
import shading { Vec2, vec2 }
import test_tabs { BoundingBox, css, role }
import ./draw/signposts
import ./draw/ribbon
import ./draw/yarn
import ./helpers/moments
import ./helpers/visits { Visit, desktop, paused_at, phone }
import ./journey
import ./outlook
import ./prospects
import ./stage

with test_tabs

fn status(visit: Visit) -> List<Text> { visit.tab.texts(role(:status)) }

fn middle_of(house: Size, visit: Visit) -> Vec2 { visit.twin.layout.houses[house].middle() }

// The page doesn't list its ties, but it has no news of one that's drawn again. If the houses
// weren't tied, this ties them.
fn were_tied(a: Size, b: Size, edit visit: Visit) -> Bool {
  if visit.tab.count(css(".story")) == 1 { visit.tab.click("Close") }
  if visit.twin.followed() is not none {
    for button in ["Followed coat", "Stop following", "Close"] { visit.tab.click(button) }
  }

  visit.tab.click("Tie")
  visit.tie(a, b)
  visit.tab.count(css(".news")) == 0
}

fn has_yarn(from: Size, to: Size, visit: Visit) -> Bool {
  strand = stage.strand_between(visit.twin.layout, from, to)
  List.filled_by(100, k => strand.point(F32(k) / 100)).count(at => visit.has_hue(at, yarn.red)) > 70
}

// The center of one of a roof's hearts, counting from the left.
fn heart(visit: Visit, held: Size, house: Size, rank: F32) -> Vec2 {
  count = F32(prospects.heart_counts(visit.twin, held)[house])
  visit.twin.layout.houses[house].knot() + vec2(rank * 2 - (count - 1), -1.9)
}

test "yarn on the middle heart over 123 ends on that roof, and ties it and not the house behind" {
  set_time_limit(12m)
  var visit = paused_at(moments.opening, window: desktop)
  visit.show_whole_town()
  visit.point_at(middle_of(100, visit))
  visit.tab.pointer_down()
  visit.point_at(heart(visit, 100, 123, 1))
  visit.look()
  expect has_yarn(100, 123, visit) and not has_yarn(100, 93, visit)
  visit.tab.pointer_up()
  expect status(visit) == ["1 new tie, and 3 more children get coats."]
  expect were_tied(100, 123, edit visit) and not were_tied(100, 93, edit visit)
}

test "yarn on the right-hand heart over 215 clothes the two children that it shows" {
  set_time_limit(12m)
  var visit = paused_at(moments.opening, window: desktop)
  visit.show_whole_town()
  visit.drag(middle_of(100, visit), heart(visit, 100, 215, 1))
  expect status(visit) == ["1 new tie, and 2 more children get coats."]
  expect were_tied(100, 215, edit visit)
}

test "close up, yarn on the one heart over 123 ties that house" {
  set_time_limit(12m)
  var visit = paused_at(moments.opening, window: desktop)
  visit.pan_to(middle_of(125, visit))
  visit.drag(middle_of(125, visit), heart(visit, 125, 123, 0))
  expect status(visit) == ["1 new tie, and 1 more child gets a coat."]
  expect were_tied(125, 123, edit visit)
}

// ## The hoop and the ribbon

const crimson = "The crimson striped coat"

fn card_title(visit: Visit) -> List<Text> { visit.tab.texts(css(".story h2")) }

fn roof_of(house: Size, visit: Visit) -> Vec2 { visit.twin.layout.houses[house].knot() }

fn on_ribbon(coat: Size, visit: Visit, across: F32) -> Vec2 {
  ribbon.on(coat, visit.twin, visit.camera.window_pixel()).at
    + vec2(across * visit.camera.window_pixel(), 0)
}

test "a touch on the hoop leaves its coat's card open" {
  set_time_limit(12m)
  var visit = paused_at(moments.opening, window: desktop)
  visit.touch_coat(1663)
  for off in [vec2(0, 0), vec2(52, 0), vec2(0, 52), vec2(-52, 0), vec2(0, -52)] {
    visit.touch(visit.in_hoop(1663, off: off))
    expect card_title(visit) == [crimson]
  }
}

test "a drag from the hoop ties its coat's house, and nothing once the coat is on its way" {
  set_time_limit(12m)
  var visit = paused_at(moments.opening, window: desktop)
  visit.follow(1663)
  visit.drag(visit.in_hoop(1663), roof_of(103, visit))
  expect status(visit) == ["1 new tie, and 2 more children get coats."]
  expect visit.tab.texts(css(".ending")) == ["Now it's on its way to Anya Reeding."]
  expect visit.twin.tie(100, 103) == 2

  visit.tab.click("Tie")
  visit.show_whole_town()
  visit.drag(visit.in_hoop(1663), middle_of(161, visit))
  expect visit.tab.count(css(".news")) == 0 and card_title(visit) == [crimson]
}

test "yarn on the hoop ends on the roof of its coat's house, unless that's where it began" {
  set_time_limit(12m)
  var visit = paused_at(moments.opening, window: desktop)
  visit.touch_coat(1663)
  for (from, news) in [(visit.in_hoop(1663), 0), (middle_of(103, visit), 1)] {
    visit.point_at(from)
    visit.tab.pointer_down()
    for at in [middle_of(102, visit), visit.in_hoop(1663)] { visit.point_at(at) }
    if news == 1 {
      visit.look()
      expect has_yarn(103, 100, visit)
    }

    visit.tab.pointer_up()
    expect visit.tab.count(css(".news")) == news
  }

  expect were_tied(100, 103, edit visit)
}

// A phone's view of the whole town, with coat 1663 followed and its card closed.
fn ribbon_from_afar() -> Visit {
  var visit = paused_at(moments.opening, window: phone)
  visit.follow(1663)
  visit.tab.click("Close")
  visit.show_whole_town()
  visit
}

fn swipe(visit: Visit, from: Vec2, to: Vec2) {
  ((x, y), (far_x, far_y)) = (visit.camera.to_window(from), visit.camera.to_window(to))
  visit.tab.finger_down(css("canvas"), x, y)
  if to != from { visit.tab.finger_move(css("canvas"), far_x, far_y) }
  visit.tab.finger_up()
}

test "from far away, a finger's touch to one side of the ribbon's middle opens its coat's card" {
  set_time_limit(12m)
  visit = ribbon_from_afar()
  at = on_ribbon(1663, visit, each(-4, 4))
  swipe(visit, at, at)
  expect card_title(visit) == [crimson]
}

test "from far away, a finger's drag from the side of the ribbon ties its coat's house" {
  set_time_limit(12m)
  var visit = ribbon_from_afar()
  swipe(visit, on_ribbon(1663, visit, 6), roof_of(161, visit))
  visit.tab.click("Followed coat")
  expect visit.tab.texts(css(".ending")) == ["Now it's on its way to Suki Hawby."]
}

test "from far away, the needle carries yarn from the side of the ribbon to a signpost" {
  set_time_limit(12m)
  visit = ribbon_from_afar()
  visit.tab.press_in(css("canvas"), "shift+left")
  for at in [on_ribbon(1663, visit, 8), roof_of(161, visit)] {
    visit.steer_to(at)
    visit.tab.press("space")
  }

  visit.tab.click("Followed coat")
  expect visit.tab.texts(css(".ending")) == ["Now it's on its way to Suki Hawby."]
}

test "yarn on the far corner of a signpost ties its house, though another is nearer" {
  set_time_limit(12m)
  visit = ribbon_from_afar()
  posts = signposts.all(outlook.of(visit.twin) else never, visit.twin, visit.camera.window_pixel())
  post = posts.first_where(one => one.house == 161) else never
  corner = post.at - vec2(post.heading, 0.4) * post.size
  expect visit.twin.layout.house_near(corner, 9) != 161
  swipe(visit, on_ribbon(1663, visit, 0), corner)
  visit.tab.click("Followed coat")
  expect visit.tab.texts(css(".ending")) == ["Now it's on its way to Suki Hawby."]
}

// Touches a place with the mouse, a finger or the needle.
fn touch_somehow(visit: Visit, at: Vec2, turn: Int) {
  match turn % 3 {
    0 => visit.touch(at)
    1 => swipe(visit, at, at)
    else => {
      visit.tab.press_in(css("canvas"), "shift+left")
      visit.steer_to(at)
      visit.tab.press("enter")
    }
  }
}

fn somewhere_within(radius: F32, edit rng: Rng) -> Vec2 {
  shading.direction(F32(rng.float()) * 6.283) * (F32(rng.float().sqrt()) * radius)
}

test "near or far, and wherever a coat is, any touch on its hoop or its ribbon finds it" {
  set_time_limit(30m)
  var visit = paused_at(moments.opening + 2.0, window: desktop), rng = random.new(1), turn = 0
  town = copy visit.twin.town
  in_flight =
    visit.twin.stage.coats.find_where(trip => trip.aloft(F32(visit.twin.clock)) == 1) else never
  worn = town.coats.find_where(coat => coat.place is :worn(_)) else never
  coat = Size(each(1663, worn, in_flight, town.quilt[0]))
  visit.touch_coat(coat)
  can_be_followed = town.coats[coat].place is not :quilt(_)
  if can_be_followed {
    visit.tab.click("Follow")
    visit.twin.follow(coat)
  }

  card = visit.tab.texts(css(".story :is(h2, .totals, .ending)"))
  (low, high) = journey.bounds(visit.twin, coat)
  for is_far in [false, true] {
    if is_far { visit.show_whole_town() }
    for is_on_ribbon in [false, false, can_be_followed, can_be_followed] {
      if is_on_ribbon { visit.tab.click("Close") }
      at = if is_on_ribbon {
        on_ribbon(coat, visit, 0) + somewhere_within(11, edit rng) * visit.camera.window_pixel()
      } else {
        visit.in_hoop(coat, off: somewhere_within(51, edit rng))
      }

      touch_somehow(visit, at, turn)
      expect visit.tab.texts(css(".story :is(h2, .totals, .ending)")) == card
      visit.camera.bring_into_view(low, high)
      visit.next_frame()
      turn += 1
    }
  }
}

// ## Panels, Escape and moving the view

test "yarn that's let go on the tally ties the house under it" {
  set_time_limit(12m)
  var visit = paused_at(moments.opening, window: desktop)
  (x, y) = visit.camera.to_window(middle_of(9, visit))
  expect visit.tab.bounding_box(css(".tally"))
    .overlaps(BoundingBox { x, y, width: 1.0, height: 1.0 })
  visit.drag(middle_of(44, visit), middle_of(9, visit))
  expect status(visit) == ["1 new tie, and 1 more child gets a coat."]
  expect were_tied(44, 9, edit visit)
}

test "Escape during a drag with the mouse closes the card, and the yarn is still tied" {
  set_time_limit(12m)
  var visit = paused_at(moments.opening, window: desktop)
  visit.touch_coat(1663)
  visit.point_at(middle_of(100, visit))
  visit.tab.pointer_down()
  visit.point_at(middle_of(103, visit))
  expect card_title(visit) == [crimson]
  visit.tab.press("escape")
  expect card_title(visit).is_empty()
  visit.tab.pointer_up()
  expect status(visit) == ["1 new tie, and 2 more children get coats."]
}

// Drags 60 pixels right and 40 down. The markers show that the town moves as far.
fn expect_to_move_the_town(visit: Visit, from: Vec2) {
  before = visit.tab.bounding_boxes(css(".marker"))
  visit.drag(from, from + vec2(60, 40) * visit.camera.window_pixel())
  for at, marker in visit.tab.bounding_boxes(css(".marker")) {
    expect (marker.x - before[at].x - 60.0).abs() < 0.1
    expect (marker.y - before[at].y - 40.0).abs() < 0.1
  }

  expect visit.tab.count(css(".news")) == 0
}

test "a drag from a house with Move takes the town and its markers along, and ties nothing" {
  set_time_limit(12m)
  var visit = paused_at(moments.opening, window: desktop)
  visit.touch_coat(1663)
  visit.tab.click("Move")
  expect_to_move_the_town(visit, middle_of(100, visit))
}

test "so does a drag with Tie from the hoop of a coat that's on its way" {
  set_time_limit(12m)
  var visit = paused_at(moments.opening, window: desktop)
  visit.touch_coat(1059)
  expect visit.tab.texts(css(".ending")) == ["Now it's on its way to Sana Yarstead."]
  expect_to_move_the_town(visit, visit.in_hoop(1059))
}
