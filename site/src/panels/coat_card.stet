// The story of the coat that's lit up, and the numbers that tie it to the roofs.
import browser
import icons { Icon }
import shading { Vec2, vec2 }
import ../draw/signposts
import ../draw/ribbon
import ../play
import ../story { Marker, Story }

// A marker that would hide a signpost or the ribbon stands on top of it.
fn raised_to(marker: Marker) -> Vec2? {
  window_pixel = play.camera.window_pixel()
  worn = ribbon.on(try play.world.followed(), play.world, window_pixel)
  if (worn.at - marker.at).length() < window_pixel * 20 { return vec2(marker.at.x, worn.top().y) }
  if not (try play.ahead).signposts.has(marker.house) { return none }
  signposts.top(play.world.layout.houses[marker.house], window_pixel)
}

pub view CoatCard(coat: Size) {
  live told = Story(play.world, coat)
  live is_followed = play.world.followed() == coat
  var has_more_below = false

  fn watch_for(end: HTMLElement) {
    IntersectionObserver(sightings => {
      if sightings.last() is some(latest) { @has_more_below = not latest.is_intersecting }
    }).observe(end)
  }

  <div aria-hidden="true">
    for marker in @told.markers {
      raised = raised_to(marker)
      (x, y) = play.camera.to_window(raised else marker.at)
      <span class="marker" class.raised={raised is not none} style.left="{x}px" style.top="{y}px">
        {marker.label}
      </span>
    }
  </div>
  <aside class="label story" aria-label="The coat's journey" tabindex="-1">
    <button class="ghost icon small" aria-label="Close" on.click={play.light_up(none)}>
      <Icon name={icons.x}/>
    </button>
    <h2>{@told.title}</h2>
    <section key={coat} tabindex="0" aria-label="Who has worn it">
      <p class="totals">{@told.totals}</p>
      <p>{@told.beginning}</p>
      <ol>
        for turn, wearer in @told.wearers key turn {
          <li>{wearer.name} <small>"year {wearer.year}"</small></li>
        }
      </ol>
      <div class="pinned" class.covering={@has_more_below}>
        <p class="ending">{@told.ending}</p>
        if @has_more_below {
          <span class="more" aria-hidden="true">"more" <Icon name={icons.chevrons_down}/></span>
        }
      </div>
      if @told.is_stranded {
        <p class="advice">"Tie this house to another, and see how far it can go."</p>
      }
      <div class="last-line" on.mount={watch_for(element)}></div>
    </section>
    if @is_followed and play.ahead is some(ahead) {
      <p class="forecast" class.long={ahead.fate is :must_go_back_to(_)} aria-live="polite">
        {story.forecast(ahead.fate, play.world.town)}
      </p>
    }
    if @told.can_be_followed {
      <footer>
        <button
          class="small"
          on.click={if @is_followed { play.stop_following() } else { play.follow(coat) }}
        >
          if @is_followed { "Stop following" } else { "Follow" }
        </button>
        if @is_followed {
          <button class="small" on.click={play.skip_ahead()}>"Skip ahead"</button>
        }
      </footer>
    }
    if @is_followed {
      <label>
        <input
          type="checkbox"
          role="switch"
          checked={play.world.is_onward_only()}
          on.change={play.set_onward_only(checked)}
        />
        "Onward only"
      </label>
    }
  </aside>
}
