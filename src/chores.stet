// Runs a step whose failure changes no answer, since a later recount makes up for it.
pub fn try_or_log<E: Shown>(step: fn() fails E) {
  step() catch e { leave_for_recount(e) }
}

pub fn leave_for_recount<E: Shown>(e: E) { Log.line("mailquota: left for a later recount: {e}") }
