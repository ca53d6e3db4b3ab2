// A move from one spot to another. Where a thing is follows from its trip and the time, so the GPU
// can draw it and the page can find it under the pointer, without either telling the other.
import math
import shading { Vec2, mix, sign, sin, smoothstep, vec2 }

// The middle of a coat or of the child in it, and how large it's drawn.
pub data Spot { at: Vec2, scale: F32 }

// A length of yarn between two roofs. Its middle hangs lower than usual by its `slack`.
pub data Strand { from: Vec2, to: Vec2, slack: F32 = 0 }

pub fn Strand.length(self) -> F32 { (@to - @from).length() }

// From the middle of the straight line to the middle of the yarn, which hangs below it.
pub fn Strand.sag(self) -> Vec2 {
  sideways = (@to - @from).normalize_or_zero().perpendicular()
  sideways * (sign(sideways.y) * (min(@length() * 0.11, 3 + @length() * 0.04) + @slack))
}

pub fn Strand.point(self, along: F32) -> Vec2 {
  @from.mix(@to, along) + @sag() * (4 * along * (1 - along))
}

// A trip goes by way of `strand` if it has one, and otherwise in a hop. Each part of it goes
// `haste` times as fast as usual.
pub data Trip {
  from: Spot,
  to: Spot,
  leaves: F32 = -99,
  arrives: F32 = -98,
  strand: Strand? = none,
  haste: F32 = 1,
}

pub fn Trip.resting(spot: Spot) -> Trip { Trip { from: spot, to: spot } }

// The same trip, with all that's left of it sped up if it would otherwise miss the deadline. It
// then leaves a fifth of the time to spare, so that it's seen to have arrived.
pub fn Trip.arriving_by(self, deadline: F32, now: F32) -> Trip {
  if @arrives <= deadline { return self }
  arrives = deadline - (deadline - now) / 5

  // At the very last moment it's taken to be under way already, since a trip has to take some time.
  start = min(now, arrives - 0.1)
  haste = (@arrives - start) / (arrives - start)
  Trip { ..self, leaves: start + (@leaves - start) / haste, arrives, haste }
}

// A coat hangs this far below the yarn, and is drawn larger there so that it's easy to follow.
const hanging = Spot { at: vec2(0, 1.35), scale: 1.85 }

// It rises from 0 to 1 as the thing sets off, and falls again as it lands.
pub fn Trip.aloft(self, time: F32) -> F32 {
  smoothstep(0, 0.6, (time - @leaves) * @haste) * smoothstep(0, 0.8, (@arrives - time) * @haste)
}

pub fn Trip.spot(self, time: F32) -> Spot {
  progress = smoothstep(@leaves, @arrives, time)
  if @strand is some(strand) {
    (so_far, whole) = ((time - @leaves) * @haste, (@arrives - @leaves) * @haste)
    on_yarn = strand.point(smoothstep(0.3, whole - 0.5, so_far)) + hanging.at
    end = if progress < 0.5 { @from } else { @to }
    aloft = @aloft(time)
    return Spot { at: end.at.mix(on_yarn, aloft), scale: mix(end.scale, hanging.scale, aloft) }
  }

  hop = sin(progress * math.pi) * min((@to.at - @from.at).length() * 0.2, 8)
  Spot {
    at: @from.at.mix(@to.at, progress) - vec2(0, hop),
    scale: mix(@from.scale, @to.scale, progress) + hop * 0.12,
  }
}

test "a trip along a strand starts and ends at its spots, and hangs from the yarn halfway" {
  (from, to) = (Spot { at: vec2(1, 3), scale: 0.5 }, Spot { at: vec2(22, 9), scale: 1 })
  trip = Trip {
    from,
    to,
    leaves: 10,
    arrives: 14,
    strand: Strand { from: vec2(0, 0), to: vec2(20, 0) },
  }

  expect trip.spot(9) == from and trip.spot(14) == to
  expect (trip.spot(11.9).at - vec2(10, 2.2 + 1.35)).length() < 0.01
}

test "a trip only hurries if it's late, and then takes the same path" {
  trip = Trip {
    from: Spot { at: vec2(1, 3), scale: 0.5 },
    to: Spot { at: vec2(22, 9), scale: 1 },
    leaves: 11,
    arrives: 14,
    strand: each(none, Strand { from: vec2(0, 0), to: vec2(20, 0) }),
  }

  expect trip.arriving_by(14, 10) == trip and trip.arriving_by(44, 10) == trip
  seconds_left: F32 = each(3.9, 1, 0.2)
  hurried = trip.arriving_by(10 + seconds_left, 10)
  for step in 0..=120 {
    share = F32(step) / 100
    expect (
      hurried.spot(10 + seconds_left * 0.8 * share).at - trip.spot(10 + 4 * share).at
    ).length() < 0.01
  }
}

test "a strand hangs the same way from either end" {
  (a, b) = (vec2(3, 4), each(vec2(30, 9), vec2(3, 40), vec2(-20, -50)))
  expect (Strand { from: a, to: b }.point(0.25) - Strand { from: b, to: a }.point(0.75)).length()
    < 0.001
}
