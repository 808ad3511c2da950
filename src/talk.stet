// Handles one connection. A write gets its reply only once it's on disk.
import error
import net
import tasks
import server/auth_throttle
import server/config
import server/listener
import server/saved_state
import server/slots
import server/store
import ./assertion { Key, Revision }
import ./mine
import ./protocol { Query }
import ./queries
import ./refusal { Refusal }
import ./quota { Quotas }
import ./revise
import ./state { State, database }
import ./statement { Word }
import ./turns

pub const options: listener.Options = listener.Options {
  idle_timeout: 5m,
  request_read_timeout: 30s,
  shutdown_timeout: 10s,
  files_per_connection: 0,
  memory_per_connection: 512 << 10,
}

// How long a read may wait for its turn, and then how long it may take to answer.
const read_time_limit = 1m

pub fn handle_connection(
  edit connection: listener.Connection,
  tokens: config.Tokens,
  quotas: Quotas,
) {
  // A peer signs in once, and each write goes under the name that its token belongs to.
  claim auth_throttle.verify_token_text.calls.size <= 1
  claim before State.put_revision(_, key, _) {
    any auth_throttle.verify_token_text(_, _, known) returned outcome {
      outcome is :valid(name) and name == key.0 and identical(known, tokens)
    }
  }

  claim before State.move_to_forgotten(_, key, _) {
    any auth_throttle.verify_token_text(_, _, known) returned outcome {
      outcome is :valid(name) and name == key.0 and identical(known, tokens)
    }
  }

  // MINE is asked about that name alone.
  claim before mine.answer(_, asked, _) {
    any auth_throttle.verify_token_text(_, _, known) returned outcome {
      outcome is :valid(name) and name == asked.agency and identical(known, tokens)
    }
  }

  connection.mark_idle()
  first_line = connection.read_line(protocol.max_line_size)
  peer = sign_in(connection.socket, first_line, tokens) catch refusal {
    return connection.send("{protocol.refusal_reply(refusal)}\n")
  }

  connection.send("OK {peer}\n")
  loop {
    // The next request may have arrived already, and may take a long time.
    connection.flush()
    connection.mark_idle()
    line = connection.read_line(protocol.max_line_size)
    respond(edit connection, peer, line, quotas) catch e {
      match e {
        // The peer may be speaking another protocol, so its later lines mustn't run as commands.
        Refusal(:unknown) => return connection.send("ERR unknown\n")
        Refusal(reason) => connection.send("{protocol.refusal_reply(reason)}\n")
        error.Error(failure) => {
          Log.line("the store failed: {failure}")
          connection.send("ERR down\n")
        }
        listener.EndReason(reason) => fail reason
      }
    }
  }
}

pub fn send_goodbye(socket: net.Conn, reason: listener.EndReason) {
  match reason {
    :full => _ = Net.write(socket, "ERR busy\n")
    :too_long => _ = Net.write(socket, "ERR long\n")
    :draining | :idle | :stopped(_) | :closed | :aborted => {}
  }
}

// Returns the peer's name.
fn sign_in(socket: net.Conn, line: [u8], tokens: config.Tokens) -> Word {
  match auth_throttle.verify_token_text(socket, protocol.parse_sign_in(line), tokens) {
    :valid(name) => Word.of(name) else panic("main has checked the peers' names")
    :invalid => fail Refusal.denied
    :try_later => fail Refusal.busy
  }
}

fn respond(edit connection: listener.Connection, peer: Word, line: [u8], quotas: Quotas) {
  // It writes only what the request asks for.
  claim before State.put_revision(_, key, revision) {
    any protocol.parse(parsed) returned request {
      parsed == line and request == :submit(key.1, revision)
    }
  }

  claim before State.move_to_forgotten(_, key, _) {
    any protocol.parse(parsed) returned request { parsed == line and request == :forget(key.1) }
  }

  match protocol.parse(line) {
    :submit(id, revision) => connection.send("{submit((peer, id), revision, quotas)}\n")
    :forget(id) => {
      forget((peer, id))
      connection.send("OK forgotten\n")
    }
    :query(query) => send_answer(edit connection, peer, query)
  }
}

// An answer may be as long as all that stands, and takes memory until the peer has read it. So each
// peer's reads take turns, or they could use up what's kept free for retractions.
fn send_answer(edit connection: listener.Connection, peer: Word, query: Query) {
  _ = slots.run_when_free(peer, () => 1, read_time_limit, () => {
    connection.send(answer(peer, query) + "\n")
  }) else fail Refusal.slow
}

fn answer(peer: Word, query: Query) -> Text {
  tasks.limit_waits(read_time_limit, () => {
    store.read_state(database.state(), state => {
      queries.answer(state, peer, query, queries.PageLimits {})
    }) catch error.Error(failure) {
      if tasks.is_canceled() { fail Refusal.slow }
      fail failure
    }
  })
}

fn submit(key: Key, revision: Revision, quotas: Quotas) -> Text {
  quotas_now = quotas.as_of_now()
  turns.change((state, tx) => {
    // A full store mustn't keep a wrong conclusion standing.
    claim before revise.submit(draft, _, _, _) {
      if revision.assertion is none and draft.revisions.row(key)?.assertion is not none {
        saved_state.Tx.allow_when_full called
      }
    }

    if revision.assertion is none and state.revisions.get(key)?.assertion is not none {
      tx.allow_when_full()
    }

    verdict = revise.submit(edit state, key, revision, quotas_now)
    protocol.write_reply(verdict, key.0, revision, state.trust)
  })
}

fn forget(key: Key) {
  turns.change((state, tx) => {
    // No quota refuses it, and so nor does a full store.
    claim before revise.forget(_, _) { saved_state.Tx.allow_when_full called }

    tx.allow_when_full()
    revise.forget(edit state, key)
  })
}
