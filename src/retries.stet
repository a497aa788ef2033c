// Idempotency keys, for the routes that call `Tx.once` themselves.
import error
import json { Json }
import server/http { Request, Response }
import server/repeats

// An empty key counts as none. A retry has the same method, path and `compared`.
pub fn key_of<O: repeats.Whose, T: Json>(request: Request, whose: O, compared: T) -> repeats.Key? {
  text = try request.header("idempotency-key")
  if text.is_empty() { return none }
  repeats.key(request, whose, text, compared, lifetime: 24h)
}

// A retry gets the reply for the first result, with a header that says so. `if_reused` is the
// message for a request that isn't the one which first used the key.
pub fn answer<R: Owned>(
  outcome: repeats.Once<R>,
  if_reused: error.Sentence,
  reply_with: fn(R) -> Response,
) -> Response {
  match outcome {
    :first(first) => reply_with(first)
    :repeat(first) => reply_with(first).header("x-already-done", "1")
    :different => fail error.conflict(if_reused, code: "key_reused")
    :running => fail repeats.still_running()
  }
}
