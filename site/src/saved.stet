// The player's progress and settings, which the browser keeps and every tab shares.
import storage
import ./house { Address }
import ./progress { Progress }
import ./turn { Turn }

live slot = storage.slot("progress", Progress {}, from_text: Progress.read)
pub live progress = @slot.value

pub fn record(address: Address, turn: Turn) { @slot.change(it => it.record(address, turn)) }
pub fn note_visit(address: Address) { @slot.change(it => it.note_visit(address)) }
pub fn set_warnings(is_on: Bool) { @slot.change(it => it.warns_of_dead_ends = is_on) }
pub fn toggle_sound() { @slot.change(it => it.has_sound = not it.has_sound) }
