// The policy that new reports take. A report keeps its own copy, so nothing here can change one.
import storage
import ./rules/policy { Policy }
import ./rules/sample { sample }

live slot = storage.slot("policy", sample(), area: :unsent)

pub live current = @slot.value
pub live is_unreadable = @slot.is_unreadable
pub live cannot_save = @slot.has_failed

pub fn adopt(next: Policy) { @slot.set(next) }
