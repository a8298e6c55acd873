// What the page knows. It's saved in the browser, and everything else is worked out from it.
import storage
import ./entry { Field, JobForm }

live saved_form = storage.slot("pipe-corner.job", JobForm {})

pub live form = @saved_form.value
pub live job = @form.job()

pub fn enter(field: Field, typed: Str) { @saved_form.change(it => it.text(field) = typed) }
pub fn set_left(is_left: Bool) { @saved_form.change(it => it.is_left = is_left) }
pub fn set_down(is_down: Bool) { @saved_form.change(it => it.is_down = is_down) }
