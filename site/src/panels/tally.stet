// The date, how many children are warm, and where all of the coats are.
import icons { Icon }
import ../calendar { Season }
import ../chart
import ../journey
import ../play
import ../world { World }

fn news(world: World) -> Text {
  match calendar.season(world.clock) {
    :spring => "Coats are patched, and worn-out ones go to the quilt."
    :summer => "Children grow, and outgrown coats go up to the attics."
    :autumn => autumn_news(world)
    :winter => "A house lights up if all its children are warm. A tie can still help."
  }
}

fn autumn_news(world: World) -> Text {
  if calendar.swap_at(world.clock) != :sending {
    return "Offers go out. Gold ones are reshuffled, to clothe one more."
  }

  "The coats set off, after {world.post.reshuffles().with_noun("reshuffled offer", "reshuffled offers")}."
}

pub view Tally() {
  live census = play.world.town.census()
  live children = play.world.town.children.size
  live season = calendar.season(play.world.clock)
  live bars = chart.bars(play.world.town)

  <header class="label tally" class.behind={play.lit is not none}>
    <h1>"Hand Me Down"</h1>
    <p class="date">
      <span>"{@season.title}, year {play.world.town.year}"</span>
      for one in Season.all {
        <i class="season-{one.name}" class.now={one == @season}></i>
      }
    </p>
    <p class="happening">{news(play.world)}</p>
    <p class="warm">
      <strong>{@census.worn.with_commas()}</strong>
      " of {@children.with_commas()} children in coats"
    </p>
    <figure class="chart">
      <figcaption>"Share of children who were warm each winter"</figcaption>
      <span class="full">"100%"</span>
      <div class="winters" role="img" aria-label="How many were warm in each winter, and are now">
        for at, percent in @bars key at { <i style.height="{percent}%"></i> }
      </div>
      <span class="first">"year {chart.first_year(play.world.town)}"</span>
      <span class="last">"now"</span>
    </figure>
    <dl>
      <Count label="in attics" coats={@census.in_attics}/>
      <Count label="on the way" coats={@census.on_the_way}/>
      <Count label="in the quilt" coats={@census.in_quilt}/>
    </dl>
    <button class="small" on.click={play.light_up(journey.farthest_traveled(play.world))}>
      <Icon name={icons.route}/>
      "Farthest-traveled coat"
    </button>
    if play.world.followed() is some(coat) {
      <button class="small followed" on.click={play.light_up(coat)}>
        <Icon name={icons.award}/>
        "Followed coat"
      </button>
    }
  </header>
}

view Count(label: Str, coats: Int) {
  <div><dt>{label}</dt><dd>{coats.with_commas()}</dd></div>
}
