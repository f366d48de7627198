// Offers each table that the browser has saved, but that can't be read, so that it can be mended.
import browser
import storage
import widgets/dialog
import ./document
import ./rules/chart_file

data Kept { key name: Text, text: Text }

// Before the slot saves over text that it can't read, it copies that to a key such as
// "table.unread".
fn find_all() -> List<Kept> {
  Storage.keys(:unsent)
    .filter(
      name => name.starts_with("{document.storage_key}.unread")
        or (name == document.storage_key and document.is_saved_one_unreadable)
    )
    .filter_map(name => Kept { name, text: try Storage.get(:unsent, name) })
}

fn reason(kept: Kept) -> Text {
  _ = chart_file.read(kept.text) catch error { return error.why }
  ""
}

pub view UnreadableTables() {
  var found = List<Kept>()
  live _other_tabs = storage.watch(document.storage_key, on.outside_change: @found = find_all())

  task look {
    restart on document.is_saved_one_unreadable

    @found = find_all()
  }

  action discard(kept: Kept) {
    skip if running

    if not await dialog.confirm(
      "Discard the table that can't be read?",
      detail: "Undo won't bring it back.",
      accept: "Discard",
      is_destructive: true,
    ) {
      return
    }

    // Another tab may have saved a good table there meanwhile.
    if Storage.get(:unsent, kept.name) == kept.text { _ = Storage.set(:unsent, kept.name, none) }
    @found = find_all()
  }

  for kept in @found {
    <div class="unreadable alert warning" role="alert">
      <p>
        <span>
          "A table that this browser had saved can't be read, so it isn't the one shown here."
        </span>
        " {reason(kept)} You can download it, mend it by hand and open it."
      </p>
      <button class="small" on.click={Files.download(File([kept.text], "Unreadable table.json"))}>
        "Download it"
      </button>
      <button class="ghost small" on.click={discard(kept)}>"Discard it"</button>
    </div>
  }
}
