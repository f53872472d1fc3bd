// Runs the real server on a simulated network, disk and clock. The tests that use it are in
// scenes/, by subject.
import server/scenarios { start }

const senders: [Str] = ["studio", "rival", "avocet", "bittern"]

const partners: [Str] = [
  "paris", "rome", "oslo", "tokyo", "lima", "a/b", "avocet-partner", "bittern-partner",
]

pub fn token_of(name: Str) -> Text { "a-long-token-for-{name}" }

fn tokens_file(people: [(Str, Int)]) -> Text {
  people.map(((name, role)) => "{name} {role} {token_of(name)}\n").join("")
}

// The disk has room for four pieces of the usual size.
pub fn with_server(scene: fn()) {
  people = senders.map(name => (name, 1)) + partners.map(name => (name, 0))
  scenarios.run(main, settings: ["DISK=16"], files: [("tokens.txt", tokens_file(people))], scene)
}

// Restarts with just these people, who have these roles.
pub fn start_with(people: [(Str, Int)]) {
  scenarios.write_file("tokens.txt", tokens_file(people))
  start([])
}
