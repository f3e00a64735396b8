// Says that a saved study couldn't be read, and offers its text.
import ../files
import ../unread

pub view UnreadNotice() {
  if unread.texts.is_empty() { return }

  <div class="alert warning unread" role="alert">
    <p>"Your saved study couldn’t be read, and what’s shown here isn’t it."</p>
    for at, text in unread.texts key at {
      <button class="small download" on.click={files.download_unread(text)}>
        if at == 0 { "Download its text" } else { "Download earlier text {at}" }
      </button>
    }
    <button class="ghost small" on.click={unread.dismiss()}>"Dismiss"</button>
  </div>
}
