// A table of a robot's states and events, which is checked as it's typed.
import widgets/dialog
import widgets/toasts
import widgets/tooltips
import ./document
import ./forms/forms
import ./grid { Grid }
import ./player { Player }
import ./side_panel { SidePanel }
import ./toolbar { Toolbar }
import ./top_bar { TopBar }

view Page() {
  <div class="app">
    <TopBar/>
    <main>
      if document.is_saved_one_unreadable {
        <p class="alert warning" role="alert">
          "The table that this browser had saved can't be read, so this is the example."
        </p>
      }
      <Toolbar/>
      <Grid/>
      <Player/>
    </main>
    <SidePanel/>
    <forms.OpenForm/>
    <dialog.ConfirmDialog/>
    <toasts.ToastList/>
    <tooltips.Tooltips/>
  </div>
}
