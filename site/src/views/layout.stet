// The frame round every screen.
import icons { Icon }
import router

pub view Layout(children: view()) {
  live section = router.segments().first() else ""

  <div class="shell">
    <header>
      <a class="brand" href="/"><Icon name={icons.paint_bucket}/>"Paint Shelf"</a>
      <nav>
        <a href="/" aria-current={if @section == "" { "page" }}>
          <Icon name={icons.truck}/>"Outlook"
        </a>
      </nav>
    </header>
    <main class="flow">children()</main>
  </div>
}
