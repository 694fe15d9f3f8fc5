// The one draft that the browser keeps.
import storage
import widgets/dialog
import ./rules/draft { Draft, example }

live saved = storage.slot("draft", example)

pub live current = @saved.value

pub fn revise(make_change: pure fn(edit Draft)) { @saved.change(make_change) }

// Makes a written carol the draft. Returns false if the player would rather keep the one they have.
pub fn adopt(written: Draft) -> Bool {
  if @current.tidied() == written { return true }
  if @current != example and not await ask_to_replace() { return false }
  @saved.set(written)
  true
}

fn ask_to_replace() -> Bool {
  await dialog.confirm(
    "Replace your draft with this carol?",
    detail: "This browser keeps only one draft, so what you've typed will be lost.",
    accept: "Replace my draft",
    decline: "Keep my draft",
    is_destructive: true,
  )
}
