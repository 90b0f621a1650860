// Starting over erases the game, so it takes an Agreed, which only this file can make.
import widgets/dialog

pub check Agreed {}

pub fn ask_about_new_game() -> Agreed? {
  claim if result is not none { dialog.confirm returned true }

  is_sure = await dialog.confirm(
    "Start a new game?",
    detail: "This company will be gone for good.",
    accept: "Start over",
    decline: "Keep playing",
    is_destructive: true,
  )
  if is_sure { Agreed {} } else { none }
}
