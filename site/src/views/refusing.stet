import widgets/toasts
import ../rules/refusal { Refusal }
import ../words/refusals { reason }

pub fn explain(refused: Refusal) { toasts.show(reason(refused), kind: :warning, duration: 10s) }
