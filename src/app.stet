// The state of the interface, and what the reviser can do to it. There are no ports here.
import ./alignment { Alignment, Place }
import ./navigation
import ./pairing { Side }
import ./panes { Viewport }

pub data App {
  // The event loop copies the App for each key, so the texts are shared.
  paired: Frozen<Alignment>,
  file_names: (Text, Text),
  cursor: Place = Place { at: 0, side: :left },
  viewport: Viewport = Viewport {},
}

pub fn App.new(paired: Alignment, file_names: (Text, Text)) -> App {
  App { paired: Frozen.of(paired), file_names }
}

pub fn App.go_to(edit self, place: Place) {
  @cursor = navigation.settled(@paired, place)
  @viewport.follows_cursor = true
}

pub fn App.go_down(edit self) { @go_to(navigation.below(@paired, @cursor)) }

pub fn App.go_up(edit self) { @go_to(navigation.above(@paired, @cursor)) }

pub fn App.go_to_side(edit self, side: Side) { @go_to(Place { ..@cursor, side }) }

pub fn App.go_to_pairing(edit self, at: Size) { @go_to(Place { at, side: @cursor.side }) }

pub fn App.turn_page(edit self, direction: panes.Direction) {
  @cursor = @viewport.turn_page(@paired, direction, @cursor.side)
}
