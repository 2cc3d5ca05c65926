// How a field behaves if it keeps a bad entry, so that the entry can be corrected.

// `typed` gives what the field holds, or none if that isn't allowed. When the value that's
// `in_force` changes, as at an Undo, `on.reset` has to put it in the field. The field's Draft stays
// with its view, since Stet has no Draft of a generic type.
pub helper kept_entry<T: Copy + Owned + Equal>(
  in_force: T,
  typed: fn() -> T?,
  on.accept: T,
  on.reset,
) {
  // Nothing is said until the entry has been entered, since 0.5 begins with a 0.
  var was_refused = false
  pub live is_bad = @was_refused and typed() is none

  task follow {
    restart on in_force

    @was_refused = false
    on.reset()
  }

  pub fn enter() {
    entered = typed()
    @was_refused = entered is none
    if entered is some(allowed) { on.accept(allowed) }
  }
}
