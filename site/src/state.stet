// What the page knows. It's saved in the browser, and everything else is worked out from it.
import json { Json }
import storage
import ./elbow { Elbow }
import ./entry { Field, JobForm }
import ./stock { example_stock }

data Choice { elbow: Elbow? = none }
Choice is Json

live saved_form = storage.slot("pipe-corner.job", JobForm {})
live saved_stock = storage.slot("pipe-corner.stock", example_stock)
live saved_choice = storage.slot("pipe-corner.choice", Choice {})

pub live form = @saved_form.value
pub live job = @form.job()
pub live elbows = @saved_stock.value.elbows
pub live wanted_elbow = @saved_choice.value.elbow

pub live route = if @job is some(job) {
  @saved_stock.value.choose(job, @wanted_elbow)
} else {
  none
}

pub fn enter(field: Field, typed: Str) { @saved_form.change(it => it.text(field) = typed) }
pub fn set_left(is_left: Bool) { @saved_form.change(it => it.is_left = is_left) }
pub fn set_down(is_down: Bool) { @saved_form.change(it => it.is_down = is_down) }

pub fn choose(elbow: Elbow) { @saved_choice.set(Choice { elbow }) }
