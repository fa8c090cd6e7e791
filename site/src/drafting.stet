// Starting the draft, and the edits that only its designer can make.
import widgets/dialog
import ./game
import ./progress
import ./rules/design { Design }

// Returns false if the player would rather keep the draft that they have.
pub fn start(design: Design) -> Bool {
  if not progress.record_first_draft(design) {
    is_sure = await dialog.confirm(
      "Replace your draft?",
      detail: "There's only one draft, and the one you have will be lost.",
      accept: "Replace",
      is_destructive: true,
    )
    if not is_sure { return false }
    progress.record_draft(design)
  }

  game.open(:draft)
  true
}
