// The tools, and the line of help above them.
import icons { Icon }
import widgets/tooltips
import ../calendar
import ../draw/blue_dots
import ../hand { Outcome, Tool }
import ../play

table icon_of(tool: Tool) -> icons.Drawing {
  :tie   => icons.spline
  :weave => icons.spool
  :snip  => icons.scissors
  :move  => icons.hand
}

fn describe(outcome: Outcome) -> Text {
  ties = outcome.tied.with_noun("new tie", "new ties")
  if outcome.snipped > 0 { return "{outcome.snipped.with_noun("tie", "ties")} snipped." }
  if outcome.has_steered { return "{ties}, and the followed coat changes course." }
  if outcome.clothed > 0 {
    return "{ties}, and {outcome.clothed.with_noun("more child gets a coat", "more children get coats")}."
  }

  match outcome.early_in {
    some(:autumn) => "{ties}, in time for this autumn's letters."
    some(_) => "{ties}, ready for autumn."
    none => "{ties}. Nothing fits just now, but children grow."
  }
}

expect describe(Outcome { tied: 1, clothed: 1 }) == "1 new tie, and 1 more child gets a coat."

expect describe(Outcome { tied: 4, clothed: 2, has_steered: true })
  == "4 new ties, and the followed coat changes course."

expect describe(Outcome { tied: 3, early_in: :spring }) == "3 new ties, ready for autumn."

expect describe(Outcome { tied: 2, early_in: :autumn })
  == "2 new ties, in time for this autumn's letters."

expect describe(Outcome { tied: 2 }) == "2 new ties. Nothing fits just now, but children grow."

// What the line of help goes by.
data Situation {
  tool: Tool,
  outcome: Outcome?,
  has_needle: Bool,
  shows_hearts: Bool,
  shows_signposts: Bool,
  shows_blue_dots: Bool,
}

// What the line begins with.
fn Situation.lead(self) -> Text {
  if @shows_hearts { return "Each heart is a child that the tie would clothe." }
  if @outcome is some(outcome) { return describe(outcome) }
  if @has_needle {
    return "Shift and the arrows move the needle. Space starts or ends a drag, and Enter touches a coat."
  }

  // This is shorter than Tie's usual help, to leave room for the signposts' sentence.
  if @tool == :tie and @shows_signposts { return "Drag from one house to another to tie them." }
  @tool.help
}

// A drag's news stands alone, until the next drag's hearts take its place.
fn Situation.tells_of_signposts(self) -> Bool {
  @shows_signposts and (@shows_hearts or @outcome is none)
}

fn Situation.tells_of_blue_dots(self) -> Bool {
  @shows_blue_dots and not @shows_signposts and @outcome is none
}

pub view Toolbar() {
  live situation = Situation {
    tool: play.tool,
    outcome: play.outcome,
    has_needle: play.has_needle,
    shows_hearts: play.drag?.tool == :tie and calendar.swap_at(play.world.clock) != :closed,
    shows_signposts: play.ahead is some(ahead) and not ahead.signposts.is_empty(),
    shows_blue_dots: play.lit is none and blue_dots.strength(play.world.clock, play.camera) > 0.5,
  }

  <footer class="toolbar">
    <p class.news={play.outcome is not none}>
      <span role="status">
        {@situation.lead()}
        if @situation.tells_of_signposts() {
          " A tie from the followed coat's house to a signpost sends it there."
        }
      </span>
      if @situation.tells_of_blue_dots() { " Blue dots are children with no coat." }
    </p>
    <div class="label buttons">
      for tool in Tool.all {
        <button aria-pressed={play.tool == tool} on.click={play.choose(tool)}>
          <Icon name={icon_of(tool)}/>
          {tool.title}
        </button>
      }
      <hr/>
      <button
        aria-label="Pause"
        data-tip="Pause"
        aria-pressed={play.is_paused}
        on.click={play.toggle_pause()}
      >
        <Icon name={icons.pause}/>
      </button>
      <button
        aria-label="Hurry"
        data-tip="Hurry the years along"
        aria-pressed={play.is_hurried}
        on.click={play.toggle_hurry()}
      >
        <Icon name={icons.fast_forward}/>
      </button>
      <button
        aria-label="Whole town"
        data-tip="See the whole town"
        on.click={play.show_whole_town()}
      >
        <Icon name={icons.maximize}/>
      </button>
    </div>
    <tooltips.Tooltips/>
  </footer>
}
