import calls { CallError }
import ./views/count_screen
import ./views/diary_screen
import ./views/layout { Layout }
import ./views/order_screen
import ./views/outlook_screen
import ./views/studio_screen
import ./views/supply_screen

view NotFound(error: CallError) at else in Layout {
  <title>"Paint Shelf"</title>
  <h1>{error.message}</h1>
  <p><a href="/">"Go to the outlook"</a></p>
}
