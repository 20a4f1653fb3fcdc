// The page's state: the saved workshop, and the only functions that change it.
import storage
import widgets/toasts
import ./machines/catalog
import ./rules/form { Form }
import ./rules/sheet { Refusal }

// The area `:unsent` outlasts a crash, which would otherwise lose a repair that was just marked.
live saved = storage.slot("workshop", catalog.first_workshop(), area: :unsent)

pub live workshop = @saved.value
pub live is_unreadable = @saved.is_unreadable
pub live sheet = @workshop.sheet()
pub live form = Form(@sheet)
pub live is_busy = @sheet.bench is not :idle

fn explain(refusal: Refusal) { toasts.show(refusal.message, kind: :warning) }

pub fn select(index: Int) {
  @saved.change(it => it.select(index)) catch refusal { explain(refusal) }
}
