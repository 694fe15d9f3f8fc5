// The one draft that the browser keeps.
import storage
import ./rules/draft { Draft, example }

live saved = storage.slot("draft", example)

pub live current = @saved.value

pub fn revise(make_change: pure fn(edit Draft)) { @saved.change(make_change) }
