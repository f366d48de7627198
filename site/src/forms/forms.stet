// Which form is open. In each, no id means that it's for something new.
import ../rules/machine { EventId, StateId }
import ./event_form { EventForm }
import ./state_form { StateForm }

pub type Form = state(StateId?) | event(EventId?)

var current: Form? = none

pub fn open(form: Form) { @current = form }

pub fn close() { @current = none }

pub view OpenForm() {
  match @current {
    some(:state(id)) => <StateForm id={id}/>
    some(:event(id)) => <EventForm id={id}/>
    none => {}
  }
}
