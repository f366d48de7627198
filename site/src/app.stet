// A table of a robot's states and events, which is checked as it's typed.
import widgets/dialog
import widgets/shortcuts
import widgets/toasts
import widgets/tooltips
import ./clipboard
import ./cursor
import ./document
import ./forms/forms
import ./grid { Grid }
import ./help
import ./leaving { AskBeforeLeaving }
import ./player { Player }
import ./side_panel { SidePanel }
import ./toolbar { Toolbar }
import ./top_bar { TopBar }
import ./unreadable { UnreadableTables }

// While a form or a cell is being filled in, the table underneath has to stay as it is.
live is_busy = forms.is_open or cursor.is_editing

view Page() {
  var listener = shortcuts.Listener()

  fn press(key: KeyEvent) {
    if not @is_busy and @listener.press(key, help.commands) is some(shortcut) { help.run(shortcut) }
  }

  <div
    class="app"
    on.keydown={press(event)}
    on.paste={if not event.in_text_field and not @is_busy { clipboard.paste(event.text) }}
  >
    <TopBar/>
    <main>
      <UnreadableTables/>
      <Toolbar/>
      <Grid/>
      <Player/>
    </main>
    <SidePanel/>
    <forms.OpenForm/>
    if document.is_unsaved { <AskBeforeLeaving/> }
    <dialog.ConfirmDialog/>
    <toasts.ToastList/>
    <tooltips.Tooltips/>
  </div>
}
