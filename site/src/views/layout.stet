// The frame round every screen.
import icons { Icon }
import router
import widgets/dialog
import widgets/toasts
import widgets/tooltips
import ./forms { OpenForm }
import ./starting { ExampleBanner }
import ./unread_diaries { UnreadDiaries }

pub view Layout(children: view()) {
  <div class="shell">
    <header>
      <a class="brand" href="/"><Icon name={icons.paint_bucket}/>"Paint Shelf"</a>
      <nav>
        <NavLink href="/"><Icon name={icons.paintbrush}/>"Outlook"</NavLink>
        <NavLink href="/count"><Icon name={icons.clipboard_list}/>"Count"</NavLink>
        <NavLink href="/order"><Icon name={icons.truck}/>"Order"</NavLink>
        <NavLink href="/diary"><Icon name={icons.book_open}/>"Diary"</NavLink>
        <NavLink href="/studio"><Icon name={icons.palette}/>"Studio"</NavLink>
      </nav>
    </header>
    <main class="flow">
      <UnreadDiaries/>
      <ExampleBanner/>
      children()
    </main>
    <OpenForm/>
    <dialog.ConfirmDialog/>
    <tooltips.Tooltips/>
    <toasts.ToastList/>
  </div>
}

view NavLink(href: Href, children: view()) {
  live is_current = "/{router.segments().first() else ""}" == "{href}"

  <a href={href} aria-current={if @is_current { "page" }}>
    children()
  </a>
}
