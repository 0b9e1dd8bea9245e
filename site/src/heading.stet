// The words in the corner of the picture: the title over the easel, or a page's caption.
import locale
import ./rules/odds { one_in }
import ./story { name_of }
import ./studio { Status }
import ./viewing { Label }
import ./vine { species_of }

pub view Heading(status: Status) {
  <header class="title">
    if status.showing is :easel {
      <h1>"Where the Odd Peas Land"</h1>
      <p class="hint">{hint(status)}</p>
      <Tally status={status}/>
    }

    // It's always here, so that a screen reader hears each page as it comes.
    <div class="caption" role="status">
      match status.showing {
        :easel => {}
        :unread_album => <p>"Opening the album…"</p>
        :empty_album => <EmptyAlbum/>
        :page(label) => {
          <PageLabel label={label}/>
          <Tally status={status}/>
        }
      }
    </div>
  </header>
}

fn hint(status: Status) -> Text {
  if status.is_full { return "This sheet is full. Take a fresh one to pour more." }
  if status.awaits_fresh_sheet { return "Your picture stays until you take a fresh sheet." }
  if status.flowers > 0 {
    return "Touch a flower to replay its fall, or the paper to pour."
  }

  "Touch the paper to place a funnel, or drag to size its hill."
}

view Tally(status: Status) {
  <p class="tally">
    "{status.season.title} · {status.peas.with_commas()} landed, {status.flowers} in flower"
  </p>
}

view PageLabel(label: Label) {
  <div class="place">
    <h1>"{label.place} of {label.count}"</h1>
    <p>
      if locale.local_date(label.first_kept) is some(day) { "{locale.date(day)} · " }
      if label.is_mine { "Your picture" } else { "Painted by itself" }
    </p>
  </div>
  <p class="rarest">
    if label.rarest is some(route) {
      "Rarest: {name_of(species_of(route), route)}, one in {one_in(route.stray()).with_commas()}"
    } else {
      "No pea strayed far enough to flower."
    }
  </p>
}

view EmptyAlbum() {
  <h1>"The album is empty"</h1>
  <p>
    "Pictures will gather here once they've left the easel: all that you pour on, and the newest "
    "and luckiest of those that paint themselves."
  </p>
}
