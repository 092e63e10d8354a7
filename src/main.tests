// These tests run the real main on a simulated network, disk and clock. Each begins just after
// 09:00 UTC on 2027-03-01.
import server/scenarios { power_loss, start, udp_connect_to, write_bytes }

with scenarios

fn with_server(scene: fn()) {
  scenarios.run(main, settings: ["--listen", "127.0.0.1:8090", "--data", "data"], scene)
}

// Sends a request, and returns the reply without its tag. That's empty if none came.
fn send(client: Str, request: Str) -> Text {
  udp_connect_to(client, 8090)
  reply = write_bytes(client, "t1 {request}", 10s).bytes().utf8_lossy()
  if reply.is_empty() { return "" }
  expect reply.starts_with("t1 ") and reply.ends_with("\n")
  reply[3..].trim_end()
}

fn ask(question: Str) -> Text { send("publisher", "ASK {question}") }

fn instruct(lines: [Str]) -> Text { send("desk", "DESK\n{lines.join("\n")}") }

fn given(lines: [Str]) { expect instruct(lines) == "SAVED" }

// ## Filing

test "an item is unknown until it's filed, and stays filed through a power failure" {
  with_server(() => {
    expect ask("story uk post") == "UNKNOWN"
    given(["1 FILE story lead body"])
    expect ask("story uk post") == "CLEAR story@1"

    power_loss()
    start([])
    expect ask("story uk post") == "CLEAR story@1"
  })
}

test "the latest revision is the one with the highest number, whenever it arrived" {
  with_server(() => {
    given(["10 FILE story lead body", "11 FILE story-2 lead"])
    given(["9 FILE story lead"])
    expect ask("story uk post") == "CLEAR story@10"
    expect ask("story@9 uk post") == "CLEAR story@9"
    expect ask("story@11 uk post") == "UNKNOWN"
  })
}

test "a repeat is confirmed again, but a number that's reused saves nothing of its datagram" {
  with_server(() => {
    given(["1 FILE story lead"])
    given(["1 FILE story lead"])
    expect instruct(["2 FILE alert lead", "1 FILE story body"]) == "REFUSED conflict line 3"
    expect ask("alert uk post") == "UNKNOWN"
  })
}
