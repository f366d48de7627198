// A table of a robot's states and events, which is checked as it's typed.
import icons { Icon }
import widgets/toasts
import ./document
import ./forms/forms
import ./grid { Grid }
import ./player { Player }
import ./side_panel { SidePanel }
import ./toolbar { Toolbar }

view Page() {
  <div class="app">
    <header class="top dark">
      <span class="logo"><Icon name={icons.bot}/></span>
      <h1>{document.chart.title}</h1>
      <button
        class="ghost icon end"
        aria-label="Undo"
        disabled={not document.can_undo}
        on.click={document.step_back()}
      >
        <Icon name={icons.undo_2}/>
      </button>
      <button
        class="ghost icon"
        aria-label="Redo"
        disabled={not document.can_redo}
        on.click={document.step_forward()}
      >
        <Icon name={icons.redo_2}/>
      </button>
    </header>
    <main>
      <Toolbar/>
      <Grid/>
      <Player/>
    </main>
    <SidePanel/>
    <forms.OpenForm/>
    <toasts.ToastList/>
  </div>
}
