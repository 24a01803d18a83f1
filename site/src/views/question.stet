// The question that comes before giving up or starting over.
import widgets/dialog
import ../address

// Back can change the case while the question is open, and a yes only counts for the one it was
// about.
pub fn confirm(title: Str, detail: Str, accept: Str, decline: Str? = none) -> Bool {
  asked_about = address.case_number
  is_sure = await dialog.confirm(title, detail: detail, accept: accept, decline: decline)
  is_sure and address.case_number == asked_about
}
