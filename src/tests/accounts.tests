// Accounts, and their tokens.
import tasks
import server/scenarios { anonymous, wait }
import server/test_db
import /src/main { admin_token, with_server }
import ./client { add_account, admin, is_refused, with_token }

with main

test "only an admin hands out tokens, and a new token ends the last one" {
  with_server(() => {
    clerk = add_account("clerk", :records)
    expect clerk.post("/sections", `{"name":"Lawn"}`).status() == 201
    expect anonymous().post("/sections", `{"name":"Hill"}`).status() == 401
    expect clerk.post("/accounts/2/token", "").status() == 403
    expect admin().post("/accounts/2/token", "").status() == 201
    expect clerk.post("/sections", `{"name":"Hill"}`).status() == 401
  })
}

test "someone whose token is revoked is shut out" {
  with_server(() => {
    clerk = add_account("clerk", :records)
    expect admin().get("/accounts").json_at("items.1") == `{"id":2,"name":"clerk","role":"records"}`
    expect admin().delete("/accounts/2/token").status() == 204
    expect clerk.get("/sections").status() == 401
  })
}

test "account 1's token can't be replaced or revoked, since it's a setting" {
  with_server(() => {
    deputy = add_account("deputy", :admin)
    for caller in [admin(), deputy] {
      for reply in [caller.delete("/accounts/1/token"), caller.post("/accounts/1/token", "")] {
        expect is_refused(reply, "admin_token") and reply.contains("change ADMIN_TOKEN")
      }
    }

    clerk = add_account("clerk", :records)
    expect [anonymous(), clerk].map(it => it.delete("/accounts/1/token").status()) == [401, 403]
    expect [anonymous(), clerk].map(it => it.post("/accounts/1/token", "").status()) == [401, 403]

    expect admin().delete("/accounts/2/token").status() == 204
    expect deputy.get("/accounts").status() == 401
  })
}

type AccountId = Int where 1 <= it <= 3

// Requests with a key are repeats of any earlier one with the same method and path.
data TokenRequest { id: AccountId, revokes: Bool, has_key: Bool }
type TokenRequests = List<TokenRequest> where it.size <= 10

fn signs_in(token: Str) -> Bool {
  with_token("holder", token).get("/availability").status() != 401
}

// Goes by the replies alone: after one that reports success, the account's earlier tokens are dead.
fn expect_tokens_follow_replies(requests: [TokenRequest]) {
  _ = admin().post("/accounts", `{"name":"deputy","role":"admin"}`)
  _ = admin().post("/accounts", `{"name":"clerk","role":"records"}`)

  var tokens: List<Text> = [copy admin_token], live = Map.of_pairs([(1, copy admin_token)])
  for TokenRequest { id, revokes, has_key } in requests {
    method = if revokes { "DELETE" } else { "POST" }
    caller = if has_key { admin().with_header("idempotency-key", "{method}-{id}") } else { admin() }
    reply = caller.call(method, "/accounts/{id}/token", "")
    if reply.status() == 204 { _ = live.swap_remove(id) }
    if reply.status() == 201 {
      live[id] = reply.text_at("token")
      tokens.push(reply.text_at("token"))
    }

    for token in tokens { expect signs_in(token) == live.values().has(token) }
    expect reply.status() == if id == 1 { 409 } else if revokes { 204 } else { 201 }
  }
}

test "a revocation that reports success leaves nothing that signs in" (requests: TokenRequests) {
  set_time_limit(2m)
  with_server(() => expect_tokens_follow_replies(requests))
}

test "a revocation that repeats an idempotency key ends a token that was given in between" {
  revoke = TokenRequest { id: 2, revokes: true, has_key: true }
  with_server(() => expect_tokens_follow_replies([
    revoke,
    TokenRequest { ..revoke, revokes: false },
    revoke,
  ]))
}

test "a revocation isn't undone by a request for a new token that was already on its way" {
  is_reissued = each(false, true)
  with_server(() => {
    thief = add_account("deputy", :admin).with_slow_body(2s)
    (renewal, _) = tasks.all(
      () => thief.post("/accounts/2/token", `{}`),
      () => {
        wait(1s)
        expect admin().delete("/accounts/2/token").status() == 204
        if is_reissued { expect admin().post("/accounts/2/token", "").status() == 201 }
      },
    )
    expect renewal.status() == 401
  })
}

test "a revocation that races with its account's own request for a token leaves it none" {
  with_server(() => {
    thief = add_account("deputy", :admin)
    at = each(0, 1)
    replies = tasks.map_index(2, i => if i == at {
      admin().delete("/accounts/2/token")
    } else {
      thief.post("/accounts/2/token", "")
    })

    expect replies[at].status() == 204
    expect test_db.rows("select id from account where token_hash is not null").is_empty()
  })
}
