import calls { CallError }
import site
import ./lasting_storage { InBrowser, LastingStorage }
import ./views/count_screen
import ./views/diary_screen
import ./views/layout { Layout }
import ./views/order_screen
import ./views/outlook_screen
import ./views/studio_screen
import ./views/supply_screen

// Out of town, the internet is no surer than the road.
const config = site.Config { offline: site.Offline {} }

with LastingStorage = InBrowser {}

view NotFound(error: CallError) at else in Layout {
  <title>"Paint Shelf"</title>
  <h1>{error.message}</h1>
  <p><a href="/">"Go to the outlook"</a></p>
}
