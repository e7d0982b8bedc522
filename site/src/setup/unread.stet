// Hands over saved records that can't be read, exactly as they were saved, for someone to repair.
import browser
import storage
import widgets/toasts
import ../book
import ../rules/files
import ../rules/units

// Before the farm's slot saves over text that it can't read, it copies that to this key. If that's
// taken, it goes on to "farm.unread.2", "farm.unread.3" and so on.
const first_aside = "{book.storage_key}.unread"

pub view UnreadOffer() {
  var is_any_aside = newest_aside() is not none
  live other_tabs =
    storage.watch(first_aside, on.outside_change: @is_any_aside = newest_aside() is not none)

  task look_after_each_save {
    restart on book.farm, book.is_unreadable

    @is_any_aside = newest_aside() is not none
  }

  if book.is_unreadable or @is_any_aside {
    <button on.click={download()}>"Download the unreadable records"</button>
  }
}

pub fn download() {
  text = newest() else {
    toasts.show("This browser no longer has those records.", kind: :error)
    return
  }

  Files.download(File([text], "feed-sheet-unreadable-{units.date_of(book.today)}.json"))
}

// This asks the browser and not the slot, which may have missed another tab's save.
fn newest() -> Text? {
  if Storage.get(:local, book.storage_key) is some(text) and files.read_backup(text) is none {
    return text
  }

  Storage.get(:local, try newest_aside())
}

// A longer number is a larger one.
fn newest_aside() -> Text? {
  Storage.keys(:local)
    .filter(key => key.starts_with(first_aside))
    .max_by(key => (key.size, key[..]))
}
