// The farm's name, its backups, and starting afresh.
import browser
import uploads
import widgets/dialog
import widgets/toasts
import ../book
import ../rules/files
import ../rules/layout
import ../rules/units
import ./unread { UnreadOffer }

pub view Keeping() {
  date = units.date_of(book.today)

  <section class="panel full-width keeping">
    <label>
      "The farm's name"
      <input
        value={Text(book.farm.name)}
        on.change={book.try_change(farm => farm.name = layout.name_from(value))}
      />
    </label>
    <div class="row">
      <button on.click={Files.download(File([files.backup(book.farm)], "feed-sheet-{date}.json"))}>
        "Download a backup"
      </button>
      <uploads.FileButton
        accept=".json"
        multiple={false}
        on.files={for file in value { restore(file) }}
      >
        "Restore a backup"
      </uploads.FileButton>
      <button
        on.click={Files.download(
          File([files.daily_csv(book.farm, book.fish, book.today)], "feed-sheet-{date}.csv")
        )}
      >
        "Export as CSV"
      </button>
      <UnreadOffer/>
      <button class="ghost danger" on.click={start_afresh()}>"Clear all records"</button>
    </div>
    <p class="muted">
      "The records are kept only in this browser, so download a backup now and then."
    </p>
  </section>
}

action restore(file: File) {
  queue if running

  text = await Files.read_text(file)
  found = files.read_backup(text else "") else {
    toasts.show("That file isn't a feed sheet's backup, or it's damaged.", kind: :error)
    return
  }

  detail = "It replaces everything that's here now."
  if await dialog.confirm(
    "Restore {found.name}?",
    detail: detail,
    accept: "Restore",
    is_destructive: true,
  ) {
    book.try_change(farm => farm = found)
  }
}

pub action start_afresh() {
  skip if running

  detail = "The pens and silos are emptied. They keep their names, and the feeding table stays."
  if await dialog.confirm(
    "Clear all records?",
    detail: detail,
    accept: "Clear",
    is_destructive: true,
  ) {
    book.try_change(farm => layout.clear_records(edit farm))
  }
}
