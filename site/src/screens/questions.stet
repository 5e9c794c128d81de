// The questions that more than one screen asks.
import widgets/dialog
import ../desk/desk
import ../rules/places { Id }

pub fn is_sure_to_discard() -> Bool {
  await dialog.confirm(
    "Discard what you've typed?",
    accept: "Yes, discard it",
    decline: "Keep typing",
    is_destructive: true,
  )
}

// Asks a question whose yes would drop this request's unsent cancellation.
pub fn is_sure_to_drop_letter(id: Id, question: Str, accept: Str, decline: Str) -> Bool {
  claim if result { dialog.confirm returned true }

  name = desk.book.name_of(id)
  await dialog.confirm(
    question,
    detail: "{name} hasn't been told that their stay is canceled. The letter will be dropped.",
    accept: accept,
    decline: decline,
    is_destructive: true,
  )
}
