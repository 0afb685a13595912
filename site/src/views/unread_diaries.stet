// Reports each saved diary that couldn't be read, until it's discarded.
import browser
import widgets/dialog
import ../state
import ../unread

pub view UnreadDiaries() {
  for text in unread.texts {
    <div class="alert danger" role="alert">
      <div class="stack">
        <p>
          "Your saved diary couldn’t be read"
          if state.diary.is_example {
            ", so this is the example. "
          } else {
            ", and has been set aside. "
          }
          "Download it, as someone may be able to mend it. You can restore a backup under Studio."
        </p>
        <div class="row">
          <button on.click={Files.download(File([text], "paint-shelf-unread.txt"))}>
            "Download the unread diary"
          </button>
          <button on.click={ask_to_discard(text)}>"Discard the unread diary"</button>
        </div>
      </div>
    </div>
  }
}

action ask_to_discard(text: Text) {
  skip if running

  is_sure = await dialog.confirm(
    "Discard the diary that couldn’t be read?",
    detail: "This can’t be undone, so download it first if it may be needed.",
    accept: "Discard",
    is_destructive: true,
  )

  if is_sure { unread.discard(text) }
}
