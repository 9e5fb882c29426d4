import server/scenarios { checkpoint, send_sigterm, write_bytes }
import ./scenes { hello, say, with_relay }

with scenarios

test "a token says who the client is" {
  with_relay(() => {
    expect hello("classroom", "arviat") == "OK school arviat"
    expect hello("studio", "teacher") == "OK remote teacher"
  })
}

test "nothing is run for a client that hasn't signed in" {
  with_relay(() => {
    for (text, error) in [("HELLO guess\nLEFT\n", "token"), ("LEFT\nLEFT\n", "unknown")] {
      reply = write_bytes(error, text, 1s)
      expect reply.bytes() == "ERR {error}\n"
      expect reply.is_closed()
    }
  })
}

test "a line that isn't a command closes the connection" {
  with_relay(() => {
    _ = hello("classroom", "arviat")
    reply = write_bytes("classroom", "GET /\nLEFT\n", 1s)
    expect reply.bytes() == "ERR unknown\n"
    expect reply.is_closed()
  })
}

test "a shutdown doesn't wait for an idle client" {
  with_relay(() => {
    _ = hello("classroom", "arviat")
    since = checkpoint()
    send_sigterm()
    expect since.exit_codes() == [0]
    expect checkpoint().at - since.at < 1000
  })
}
