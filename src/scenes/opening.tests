// Opening, listing and canceling transfers.
import server/scenarios { anonymous, becomes_true, count_files_containing, kill, start }
import ../main { with_server }
import ./helpers { Transfer, open, person, try_open }

with scenarios

test "only a sender can open a transfer" {
  with_server(() => {
    opened = try_open(["paris", "rome"])
    expect opened.status() == 201 and opened.int_at("pieces") == 10
    expect try_open(["paris", "rome"], by: person("paris")).status() == 403
    expect try_open(["paris", "rome"], by: anonymous()).status() == 401
  })
}

test "a transfer that couldn't be delivered is refused" {
  with_server(() => {
    expect try_open([]).status() == 400
    expect try_open(["paris"], size: -1).status() == 400
    expect try_open(["paris"], piece_size: 0).status() == 400
    expect try_open(["pariss"]).text_at("error") == "unknown_recipient"
    expect try_open(["rome", "rome"]).text_at("error") == "repeated_recipient"
    expect try_open(["rome"], size: 40_001).text_at("error") == "too_many_pieces"
  })
}

const hash = "e5c1edb50ff8b4fcc3ead3a845ffbe1ad51c9dae5d44335a5c333b57ac8df062"

test "every view shows a declared hash in lower case, and none otherwise" {
  with_server(() => {
    opened = try_open(["paris"], size: 8, sha256: hash.upper_ascii())
    transfer = Transfer.shown_in(opened)
    transfer.send(0, 1)
    kill()
    start([])
    for view in [opened, transfer.view("paris"), transfer.ack("paris", 0, 4)] {
      expect view.text_at("sha256") == hash
    }

    expect person("paris").get("/transfers").text_at("transfers.0.sha256") == hash
    expect not open(["paris"]).view("paris").contains("sha256")
  })
}

test "a hash has to be 64 hex digits" {
  with_server(() => {
    for ending in ["", "0", "0g", "0 ", "é", "000", "0000"] {
      expect try_open(["paris"], size: 8, sha256: hash[..62] + ending).status() == 400
    }

    expect try_open(["paris"], size: 8, sha256: "").status() == 400
  })
}

test "people find the transfers that they have a part in" {
  with_server(() => {
    _ = [open(["paris"]), open(["paris", "rome", "studio"])]
    counts = ["studio", "paris", "rome", "oslo"].map(
      name => person(name).get("/transfers").int_at("transfers.size")
    )
    expect counts == [2, 2, 1, 0]
  })
}

test "the list has pages of 20, oldest first, and the allowance is ten minutes by default" {
  with_server(() => {
    start(["DISK=100"])
    terms = `{"name":"voices.wav","size":1,"recipients":["paris"]}`
    ids = List.filled_by(21, _ => person("studio").post("/transfers", terms).text_at("id"))
    first = person("paris").get("/transfers")
    second = person("paris").get("/transfers?from={first.text_at("next").percent_encode()}")
    expect not second.contains(`"next"`)
    for (page, listed) in [(first, ids[..20]), (second, ids[20..])] {
      expect page.int_at("transfers.size") == listed.size
      for at, id in listed {
        expect page.text_at("transfers.{at}.id") == id
        expect page.int_at("transfers.{at}.allowance_seconds") == 600
      }
    }
  })
}

test "canceling a transfer gives back its pieces and its share" {
  with_server(() => {
    first = open(["rival"])
    first.send(0, 4)
    second = open(["rome"])
    expect first.cancel(by: "rival").status() == 403
    expect first.cancel().status() == 204
    expect first.view("rival").status() == 404
    expect becomes_true(10s, () => count_files_containing("<aa>") == 0)
    second.send(0, 4)
  })
}
