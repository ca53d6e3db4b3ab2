// Why no plan clothes more children than the one that `best` finds.
part of matching

// The plan and the holders agree, and each child holds one of their own choices.
spec fn Board.is_sound(self, choices: [List<Size>]) -> Bool {
  @plan.size == choices.size
    and (every coat, child in @holders { child < @plan.size and @plan[child] == coat })
    and every child in 0..@plan.size {
      if @plan[child] is some(coat) { choices[child].has(coat) and @holders.get(coat) == child }
    }
}

spec fn Board.holds_all(self, coats: [Size]) -> Bool {
  every coat in coats { @holders.has(coat) }
}

// Each coat that has been offered is still held, and so are all the choices of a child who got one
// by a reshuffle.
spec fn Board.has_reshuffled_in_need(self, choices: [List<Size>], kept: [Size?]) -> Bool {
  (every offer in kept {
    if offer is some(coat) { @holders.has(coat) }
  })
    and every turn, offer in @offers {
      @holders.has(offer.coat)
        and offer.child < choices.size
        and if offer.is_reshuffle {
          @holds_all(choices[offer.child])
        } else {
          not passes_coat_on(turn, @offers, kept)
        }
    }
}

spec fn are_among(coats: [Size], scarce: Set<Size>, asked: Set<Size>) -> Bool {
  every coat in coats { scarce.has(coat) or asked.has(coat) }
}

// The coat is held by a child who has nothing left to try.
spec fn Board.is_stuck(
  self,
  coat: Size,
  choices: [List<Size>],
  scarce: Set<Size>,
  asked: Set<Size>,
) -> Bool {
  @holders.get(coat) is some(child)
    and child < choices.size
    and are_among(choices[child], scarce, asked)
}

// For a child whom the other plan clothes, this is a child whom the board clothes. If the other
// plan uses a scarce coat, it's that coat's holder. Otherwise it's the same child, who had a choice
// that wasn't scarce and so wasn't left out.
spec fn counterpart(board: Board, scarce: Set<Size>, other: [Size?], child: Int) -> Int {
  if other[child] is some(coat) and scarce.has(coat) and board.holders.get(coat) is some(holder) {
    holder
  } else {
    child
  }
}

// No two children have the same counterpart, so the board clothes at least as many.
proof fn nothing_is_better(board: Board, choices: [List<Size>], scarce: Set<Size>, other: [Size?]) {
  require board.is_sound(choices) and is_possible(other, choices)
  require every coat in scarce { board.is_stuck(coat, choices, scarce, scarce) }
  require every child in 0..choices.size {
    board.plan[child] is not none or are_among(choices[child], scarce, scarce)
  }

  claim clothed_by(other) <= clothed_by(board.plan)

  theirs = range_list(0, other.size).filter(child => other[child] is not none)
  ours = range_list(0, board.plan.size).filter(child => board.plan[child] is not none)

  // A scarce coat's holder has only scarce choices, so is never their own counterpart as well.
  prove every a in theirs {
    every b in theirs {
      a == b or counterpart(board, scarce, other, a) != counterpart(board, scarce, other, b)
    }
  }

  prove every child in 0..board.plan.size {
    if board.plan[child] is not none { ours.has(child) }
  }

  prove every child in theirs { ours.has(counterpart(board, scarce, other, child)) }
  pigeonhole(theirs, child => counterpart(board, scarce, other, child), ours)
}
