// The player's progress and settings, which the browser keeps and every tab shares.
import storage
import ./house { Number }
import ./progress { Progress }
import ./turn { Turn }

live slot = storage.slot("progress", Progress {}, from_text: Progress.read)
pub live progress = @slot.value

pub fn record(number: Number, turn: Turn) { @slot.change(it => it.record(number, turn)) }
pub fn note_visit(number: Number) { @slot.change(it => it.last_house = number) }
pub fn set_warnings(is_on: Bool) { @slot.change(it => it.warns_of_dead_ends = is_on) }
pub fn toggle_sound() { @slot.change(it => it.has_sound = not it.has_sound) }
