// The table's title, and the buttons for its history and its files.
import icons { Icon }
import uploads
import widgets/dialog
import widgets/menus
import widgets/toasts
import ./document
import ./examples
import ./forms/forms
import ./leaving { AskBeforeLeaving }
import ./rules/chart { Chart }
import ./rules/chart_file
import ./rules/exports

const untitled = "Untitled robot"

pub view TopBar() {
  <header class="top dark">
    <span class="logo"><Icon name={icons.bot}/></span>
    <div class="titles">
      <h1>"Picking Robot State Table"</h1>
      <TitleField/>
    </div>
    <button
      class="ghost icon"
      aria-label="Undo"
      data-tip="Undo"
      disabled={not document.can_undo}
      on.click={document.undo()}
    >
      <Icon name={icons.undo_2}/>
    </button>
    <button
      class="ghost icon"
      aria-label="Redo"
      data-tip="Redo"
      disabled={not document.can_redo}
      on.click={document.redo()}
    >
      <Icon name={icons.redo_2}/>
    </button>
    <uploads.FileButton
      class="ghost"
      aria-label="Open a file"
      accept=".json,application/json"
      multiple={false}
      on.files={for file in value { open_file(file) }}
    >
      <Icon name={icons.folder_open}/><span class="wide-only">"Open"</span>
    </uploads.FileButton>
    <TableMenu/>
    <button class="ghost icon" aria-label="Help" data-tip="Help" on.click={forms.open(:help)}>
      <Icon name={icons.book_open}/>
    </button>
  </header>
}

view TitleField() {
  // It's only saved when it's finished, so that it's one step of Undo.
  var typed: Text? = none

  <input
    aria-label="Title of the table"
    placeholder={untitled}
    autocomplete="off"
    value={@typed else document.chart.title}
    on.input={@typed = if value == document.chart.title { none } else { value }}
    on.change={
      @typed = none
      document.change((edit chart) => chart.set_title(value))
    }
  />
  if @typed is not none { <AskBeforeLeaving/> }
}

view TableMenu() {
  <menus.Menu class="ghost" aria-label="Table">
    view label() {
      <Icon name={icons.table_2}/><span class="wide-only">"Table"</span>
    }
    <menus.MenuItem on.click={switch_to(Chart(untitled))}>"Start an empty table"</menus.MenuItem>
    <menus.MenuItem on.click={switch_to(examples.picking_robot())}>
      "Load the example"
    </menus.MenuItem>
    <hr/>
    <menus.MenuItem on.click={download(chart_file.write(document.chart), "json")}>
      "Download, to open again"
    </menus.MenuItem>
    <menus.MenuItem on.click={download(exports.as_csv(document.chart, ','), "csv")}>
      "Download the grid as CSV"
    </menus.MenuItem>
    <menus.MenuItem on.click={download(exports.as_csv(document.chart, ';'), "csv")}>
      "Download the grid as CSV, with semicolons"
    </menus.MenuItem>
    <menus.MenuItem on.click={copy_problems()}>"Copy the problems as text"</menus.MenuItem>
  </menus.Menu>
}

action switch_to(other: Chart) {
  skip if running

  has_work = document.chart != examples.picking_robot() and document.chart != Chart(untitled)
  detail = "This browser keeps one table at a time. Undo brings this one back, but not after {document.undo_steps} more changes, a change in another tab, or closing or reloading the page. So download it first if you need it."
  if has_work
      and not await dialog.confirm("Replace this table?", detail: detail, accept: "Replace") {
    return
  }

  document.replace_with(other)
}

action open_file(file: File) {
  queue if running

  bytes = await Files.read_bytes(file) else return refuse(file, "The browser couldn't read it.")
  switch_to(chart_file.read(bytes) catch error { return refuse(file, error.why) })
}

fn refuse(file: File, why: Str) {
  toasts.show("{Files.name(file)} wasn't opened. {why}", kind: :error, duration: 0s)
}

fn download(contents: [u8], extension: Str) {
  name = if document.chart.title.is_empty() { untitled } else { document.chart.title }
  Files.download(Files.from_bytes("{name}.{extension}", "application/octet-stream", contents))
}

action copy_problems() {
  skip if running

  is_copied = await Clipboard.write(exports.problem_report(document.chart, document.entries))
  toasts.show(if is_copied { "Copied the problems." } else { "This browser wouldn't copy them." })
}
