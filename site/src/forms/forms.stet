// Which form is open. In each, no id means that it's for something new.
import ../document
import ../help { Help }
import ../rules/flags { FlagId }
import ../rules/machine { EventId, RuleId, StateId }
import ./event_form { EventForm }
import ./flag_form { FlagForm }
import ./log_form { LogForm }
import ./rule_form { RuleForm }
import ./state_form { StateForm }

pub type Form = state(StateId?) | event(EventId?) | flag(FlagId?) | rule(RuleId?) | log | help

var current: Form? = none

pub live is_open = @current is not none

pub fn open(form: Form) { @current = form }

pub fn close() { @current = none }

task close_for_another_chart {
  restart on document.edition

  close()
}

pub view OpenForm() {
  match @current {
    some(:state(id)) => <StateForm id={id}/>
    some(:event(id)) => <EventForm id={id}/>
    some(:flag(id)) => <FlagForm id={id}/>
    some(:rule(id)) => <RuleForm id={id}/>
    some(:log) => <LogForm/>
    some(:help) => <Help/>
    none => {}
  }
}
