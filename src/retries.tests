// Requests that have an Idempotency-Key. These tests run the real server.
import server/scenarios { Reply, TestClient, stored_rows }
import ./invitation { invite, take_up, turn_down }
import ./main { Class, accept, fresh_air, offer, open_class, whip, with_server }

const add_clause = `{"bill":2,"change":{"add":"no_homework"}}`

fn under_key(client: TestClient, key: Str) -> TestClient {
  client.with_header("idempotency-key", key)
}

// Whatever a leader can do again and again. The last four are taken back each time.
type Move = whip | acceptance | invitation_acceptance | bill | amendment | offer | invitation

// Amber makes the move. `offered` and `invited` are from Blue.
fn make_move(class: Class, move: Move, key: Str, offered: Reply, invited: Reply) {
  (path, doer, undoer) = (class.path, under_key(class.ann, key), under_key(class.ann, "undo-{key}"))
  made = match move {
    :whip => whip(doer, path, 1, "aye")
    :acceptance => accept(doer, path, offered)
    :invitation_acceptance => take_up(doer, path, invited)
    :bill => doer.post("{path}/bills", fresh_air)
    :amendment => doer.post("{path}/amendments", add_clause)
    :offer => offer(doer, path, "Coral", 1, 1)
    :invitation => invite(doer, path, "Coral")
  }

  expect made.status() is 200 | 201 | 429
  if made.status() != 201 { return }

  undone = match move {
    :offer => undoer.delete("{path}/deals/{made.text_at("id")}")
    :invitation => turn_down(undoer, path, made)
    else => undoer.delete("{path}/questions/{made.int_at("number")}")
  }

  expect undone.status() is 204 | 429
}

test "whichever move a leader repeats, what's stored stops growing" with scenarios {
  set_time_limit(5m)
  with_server(() => {
    (class, move) = (open_class(), each(Move.all))
    expect class.bo.post("{class.path}/bills", fresh_air).int_at("number") == 2
    offered = offer(class.bo, class.path, "Amber", 1, 2)
    invited = invite(class.bo, class.path, "Amber")
    for key in 0..300 { make_move(class, move, "{key}", offered, invited) }

    rows = stored_rows().size
    for key in 300..320 { make_move(class, move, "{key}", offered, invited) }
    expect stored_rows().size == rows
  })
}
