// Says why a key or a stroke did nothing.
import widgets/toasts

pub table Refusal | kind: toasts.Kind | duration: Duration {
  nothing_to_pin  | :info             | 5s
  past_end        | :warning          | 10s
}

// However often she tries, one message of each kind shows at a time.
pub action explain(refusal: Refusal, text: Text) {
  skip if running for refusal

  toasts.show(text, kind: refusal.kind, duration: refusal.duration)
  await sleep(refusal.duration)
}
