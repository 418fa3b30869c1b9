// A client that learned at 5s that host 0 has its address, and remembers that until 35s.
fn informed(is_deaf: Bool = false) -> Client {
  var client = Client(30s, is_deaf)
  client.learn(0, 5s)
  client
}

fn from(host: HostId, sent: Time) -> Announcement { Announcement { host, sent } }

test "a client remembers an answer for just so long" {
  expect informed().destination(34999ms) == 0
  expect informed().destination(35s) is none
}

test "an announcement corrects a client, and starts its memory afresh" {
  var client = informed()
  expect client.hear(from(1, 10s), 11s) == :corrected(0)
  expect client.hear(from(1, 11s), 12s) == :no_news
  expect client.destination(41999ms) == 1 and client.destination(42s) is none
}

test "a late announcement from an earlier holder changes nothing" {
  var client = informed()
  expect client.hear(from(1, 4s), 6s) == :outdated
  _ = client.hear(from(1, 10s), 11s)
  expect client.hear(from(0, 9s), 12s) == :outdated
  expect client.destination(12s) == 1
}

test "a deaf client ignores announcements" {
  var client = informed(is_deaf: true)
  expect client.hear(from(1, 10s), 11s) == :ignored
  expect client == informed(is_deaf: true)
}

test "a client that remembers nothing has nothing to correct" {
  var client = informed()
  expect client.hear(from(1, 35s), 36s) == :no_news
  expect client.destination(36s) is none
}
