// The chart that's open, its history, and all that's worked out from it.
import storage
import extra/undo as undo_history
import widgets/toasts
import ./examples
import ./rules/chart { Chart }
import ./rules/chart_file { ChartFile }
import ./rules/fillings
import ./rules/machine { EventId, Pattern }
import ./rules/names { NameError }
import ./rules/problems
import ./rules/report
import ./rules/sheet

pub const storage_key = "table"
pub const undo_steps = 200

live saved = storage.slot(
  storage_key,
  chart_file.of(examples.picking_robot()),
  from_text: chart_file.if_it_opens,
  area: :unsent,
  on.outside_change: follow_saved(),
)

// The edition changes when another chart takes the place of this one, whose ids then mean other
// things. It's in the history too, since Undo and Redo can do that.
data Version { chart: Chart, edition: Int = 0 }

var current = Version { chart: opened(@saved.value) }
var history = undo_history.History<Version>.new(max_steps: undo_steps)

// The id of every event that this tab has shown. A drive may still name one that's gone, and Undo
// or Redo may bring it back, so no new event can have its id. That's why this is outside the
// history.
var used_event_ids = event_ids(@current.chart)

// Whether only this tab has the chart as it is now.
pub var is_unsaved = false

pub live chart = @current.chart
pub live edition = @current.edition
live machine = @chart.machine
pub live findings = problems.examine(@machine)
pub live unhandled_count = fillings.count_unhandled(@findings)
pub live is_unfinished = @unhandled_count > 0
pub live kept_rules = fillings.kept_rules(@machine, @findings)
pub live lines = sheet.lines(@chart, @findings)
pub live entries = report.entries(@chart, @findings.problems)
pub live can_undo = @history.can_undo()
pub live can_redo = @history.can_redo()
pub live is_saved_one_unreadable = @saved.is_unreadable

// Makes a change as one step of Undo. If it fails, the chart stays as it was.
pub fn change<E>(make_change: pure fn(edit Chart) fails E) fails E {
  @history.change(edit @current, (edit version) => make_change(edit version.chart))
  after_change()
}

// Adds an event if `id` is none. The page adds them only here, so that no id is used twice.
pub fn put_event(id: EventId?, name: Str, happens: Pattern) fails NameError {
  used = @used_event_ids.keys()
  change((edit chart) => { chart.put_event(id, name, happens, used) })
}

pub fn replace_with(other: Chart) {
  @history.record(@current)
  @current = Version { chart: other, edition: @edition + 1 }
  after_change()
}

pub fn undo() {
  if @history.undo(edit @current) { after_change() }
}

pub fn redo() {
  if @history.redo(edit @current) { after_change() }
}

fn after_change() {
  note_event_ids()
  save()
}

// This follows every change of `current`, whether it's made here or in another tab.
fn note_event_ids() { @used_event_ids.add_all(event_ids(@current.chart)) }

fn event_ids(of: Chart) -> Set<EventId> { Set.of(of.machine.events.map(event => event.id)) }

fn save() {
  @is_unsaved = true

  // A tab that was frozen may have missed another's save. If so, this runs `follow_saved`.
  @saved.read_again()
  if not @is_unsaved { return }

  // After a failed save, `change` won't save over anything that has happened elsewhere. That keeps
  // another tab's work, but an erasure leaves none to keep.
  file = chart_file.of(@chart)
  if Storage.get(:unsent, storage_key) is none {
    @saved.set(file)
  } else {
    @saved.change((edit kept) => kept = copy file)
  }

  @is_unsaved = @saved.has_failed
}

fn follow_saved() {
  // If the browser's copy was erased, this is the only one left.
  if @saved.found is none {
    @is_unsaved = @chart != examples.picking_robot()
    return
  }

  // Undo starts afresh, or it would erase what was done in the other tab. But it's the only place
  // for a table that was never saved.
  @history.clear()
  if @is_unsaved {
    @history.record(@current)
    toasts.show(
      "Another tab saved this table. Undo brings back the one that you had here, in its place.",
      duration: 30s,
    )
  }

  @current = Version { chart: opened(@saved.value), edition: @edition + 1 }
  note_event_ids()
  @is_unsaved = false
}

fn opened(file: ChartFile) -> Chart {
  file.open() catch error { panic("the slot only has files that open: {error.why}") }
}
