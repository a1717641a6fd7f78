// A warning for each saved study that couldn't be read, with its text to download.
import browser
import ../unread

pub view UnreadOffers() {
  for at, text in unread.texts key at {
    <div class="alert warning row unread" role="alert">
      <span>
        if text == unread.current {
          "The study saved in this browser couldn't be read, so this is the example."
        } else {
          "An earlier study saved in this browser couldn't be read."
        }
        " Its text is kept until you dismiss this."
      </span>
      <div class="row end">
        <button class="small" on.click={Files.download(File([text], "Unreadable study.json"))}>
          "Download the saved text"
        </button>
        <button class="small" on.click={unread.dismiss(text)}>"Dismiss"</button>
      </div>
    </div>
  }
}
