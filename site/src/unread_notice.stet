// Says that a saved list couldn't be read, for as long as its text is on the device.
import ./saving
import ./unread

pub view UnreadNotices() {
  <div class="unread" tabindex="-1">
    for at, text in unread.texts key text {
      which = if unread.texts.size == 1 {
        "The saved list"
      } else {
        "Saved list {at + 1} of {unread.texts.size}"
      }

      <div class="alert warning" role="alert">
        <p>
          <b>"{which} couldn't be read."</b>" Its text stays on this device until you discard it."
        </p>
        <button on.click={Files.download(Files.from_bytes("unread-list.txt", "text/plain", text))}>
          "Download the text"
        </button>
        <button on.click={saving.discard_unread(text)}>"Discard the text"</button>
      </div>
    }
  </div>
}
