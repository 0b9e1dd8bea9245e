// What the page says of a fall while it's replayed.
import ./rules/odds { one_in }
import ./rules/route { Bounces, Route, Stray, middle_slot }
import ./species { Species }

// `bounces` is how many of the route's have been shown so far.
pub data Story { species: Species, route: Route, bounces: Bounces }

table epithet(stray: Stray) -> Str {
  0..=9 => "Stray"
  10    => "Wayward"
  11    => "Runaway"
  12    => "Preposterous"
  13    => "Unheard-of"
  14    => "Impossible"
}

pub fn name_of(species: Species, route: Route) -> Text {
  "{epithet(route.stray())} {species.title}"
}

// It goes on the side where the pea landed, since the vine leans away from that corner.
pub view Caption(story: Story) {
  route = story.route
  rights = route.rights(story.bounces)

  <section class="story" class.on-right={route.slot() > middle_slot}>
    <div role="status">
      <h2>{name_of(story.species, route)}</h2>
      <p>"About one pea in {one_in(route.stray()).with_commas()} strays this far."</p>
    </div>
    <p class="tally">"{story.bounces - rights} left, {rights} right"</p>
    <p class="bounces" aria-hidden="true">
      for row in 0..story.bounces {
        goes_right = route.goes_right(row)
        <span class.contrary={goes_right != (route.slot() > middle_slot)}>
          if goes_right { "R" } else { "L" }
        </span>
      }
    </p>
  </section>
}
