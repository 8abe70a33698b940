// Asks before deleting an arrival that later entries rest on.
import ../books
import ../rules/moves { Move }
import ../rules/words { deletion_summary, describe, kind_of }
import ./parts { FormDialog }

// If another tab makes room meanwhile, the offer goes, and the entry can simply be deleted.
pub view DeletionForm(move: Move, on.close) {
  live refused = books.why_refused(:delete(move))

  <FormDialog
    title="Delete “{describe(move)}”?"
    detail={kind_of(move.group)}
    accept="Delete"
    objection={@refused?.reason}
    offer={@refused?.offer}
    is_complete
    on.accept={if books.save(:delete(move), deletion_summary(move)) { on.close() }}
    on.adjust={if books.take_offer(value, deletion_summary(move)) { on.close() }}
    on.close={on.close()}
  >
    // The focus starts here and not on a button, so a second Enter on Delete does nothing.
    <p class="resting-place" tabindex="-1" autofocus>
      "This entry is dated {books.calendar.label(move.day)}."
    </p>
  </FormDialog>
}
