// Helpers for seeing how a call ended, and what it asked of its host.

import cleanup_plans { Exhausted, FakeHost, Host, Refusal, Value }

// What the host was asked since the last time that this was called.
pub fn new_calls(edit host: FakeHost) -> Text { replace(edit host.calls, []).join(", ") }

pub fn refusal_of(call: fn() fails Refusal | Exhausted) -> Refusal? {
  call() catch Refusal(refusal) { return refusal }
  none
}

// `expect … fails` can't take `clone` itself, since that would drop the clone.
pub fn clone_and_clean_up<H: Host>(value: Value, edit host: H) {
  value.clone(edit host).clean_up(edit host)
}
