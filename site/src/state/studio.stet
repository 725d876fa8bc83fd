// What she has chosen under Draw. It's kept in the browser, and is no part of the plan or of Undo.
import format { Flat }
import json { Json }
import storage
import ../picture/portrait { Style }

// The switch is saved among the style's own fields.
data Choices { style: Flat<Style> = Flat(Style {}), has_one_scale: Bool = false }
Choices is Json

live saved = storage.slot("style", Choices {})
pub live style = @saved.value.style.value
pub live has_one_scale = @saved.value.has_one_scale

pub fn restyle(change: pure fn(edit Style)) {
  @saved.change((edit it) => change(edit it.style.value))
}

pub fn set_one_scale(is_on: Bool) { @saved.change((edit it) => it.has_one_scale = is_on) }
