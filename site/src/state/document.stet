// The plan, which is saved in the browser, and what it comes to.
import storage
import ../rules/example
import ../rules/outcome { Outcome }

live saved = storage.slot("timber-haul-plan", example.plantation())

pub live plan = @saved.value
pub live costs = Outcome.of(@plan)
