// Asks the browser not to clear the diary when it's short of room. A refusal changes nothing.
import browser

// It's a port so that a test can see the question, and choose the answer.
pub port LastingStorage {
  request() within 10m -> granted | refused
}

pub data InBrowser {}

pub InBrowser is LastingStorage {
  fn request(self) -> LastingStorage.request {
    // Without HTTPS there's no `navigator.storage` to ask.
    if not window.is_secure_context { return :refused }
    is_granted = await navigator.storage.persist() catch _ { false }
    if is_granted { :granted } else { :refused }
  }
}

pub action ask() {
  overlap if running

  _ = await LastingStorage.request()
}
