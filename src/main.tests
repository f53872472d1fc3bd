// These tests run the real server on a simulated network, disk and clock.
import json
import server/scenarios { Reply, TestClient, anonymous, as_user }

with scenarios

const senders: [Str] = ["studio", "rival"]
const partners: [Str] = ["paris", "rome", "oslo"]

fn token_of(name: Str) -> Text { "a-long-token-for-{name}" }

fn with_server(scene: fn()) {
  lines = senders.map(name => "{name} 1 {token_of(name)}\n")
    + partners.map(name => "{name} 0 {token_of(name)}\n")
  scenarios.run(main, files: [("tokens.txt", lines.join(""))], scene)
}

fn person(name: Str) -> TestClient {
  as_user(name).with_header("authorization", "Bearer {token_of(name)}")
}

fn new_transfer(recipients: List<Text>, size: Int = 38, piece_size: Int = 4) -> Text {
  json.object()
    .put("name", "voices.wav")
    .put("size", size)
    .put("piece_size", piece_size)
    .put("recipients", recipients)
    .finish()
}

fn try_open(body: Str) -> Reply { person("studio").post("/transfers", body) }

test "only a sender can open a transfer" {
  with_server(() => {
    body = new_transfer(["paris", "rome"])
    opened = try_open(body)
    expect opened.status() == 201 and opened.int_at("pieces") == 10
    expect person("paris").post("/transfers", body).status() == 403
    expect anonymous().post("/transfers", body).status() == 401
  })
}

test "a transfer that couldn't be delivered is refused" {
  with_server(() => {
    expect try_open(new_transfer([])).status() == 400
    expect try_open(new_transfer(["paris"], size: -1)).status() == 400
    expect try_open(new_transfer(["paris"], piece_size: 0)).status() == 400
    expect try_open(new_transfer(["pariss"])).text_at("error") == "unknown_recipient"
    expect try_open(new_transfer(["rome", "rome"])).text_at("error") == "repeated_recipient"
    expect try_open(new_transfer(["rome"], size: 40_001)).text_at("error") == "too_many_pieces"
  })
}
