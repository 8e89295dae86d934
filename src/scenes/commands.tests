// Lines, their limits and their replies.
import server/listener
import server/scenarios { wait, write_bytes }
import ../main { connect, padded, published, receive, send, with_server }

test "events are numbered, and a refused one takes no number" with scenarios {
  with_server(() => {
    expect send("ann", `publish {"amount":600}`) == [published(1, 0, 0)]
    expect send("bob", "publish [600]") == ["error bad_record expected a JSON object"]
    expect send("bob", "\r\n  publish  \{}\r") == [published(2, 0, 0)]
  })
}

test "a line can have 64 KiB" with scenarios {
  with_server(() => {
    longest = "publish {padded("a", 1, 65_508)}"
    expect longest.size == 65_536
    expect send("ann", longest) == [published(1, 0, 0)]
    expect send("ann", " {longest}") == ["error too_long a line can have 65536 bytes"]
  })
}

test "a name can have 64 bytes, and a line has to be UTF-8" with scenarios {
  with_server(() => {
    name = "aZ09._-x".repeat(8)
    expect send("ann", "subscribe {name} a = 1") == ["ok subscribed {name} after=0"]
    reply = write_bytes("ann", concat(["subscribe f a = \"", [0xff], "\"\n"]), 1s)
    expect reply.bytes() == "error bad_command a line has to be UTF-8\n"
    expect reply.is_closed()
  })
}

test "every command in a burst is answered in order, up to a line that's too long" with scenarios {
  with_server(() => {
    _ = send("ann", "subscribe f a = 1")
    replies = send("shop", "publish \{\"a\":1}\n".repeat(200) + "x".repeat(65_537))
    expect replies
      == List.filled_by(200, i => published(i + 1, 1, 1))
        + ["error too_long a line can have 65536 bytes"]
    expect receive("ann") == List.filled_by(200, i => "event {i + 1} f \{\"a\":1}")
  })
}

test "a client can send megabytes of commands before it reads any reply" with scenarios {
  stops_sending = each(false, true)
  with_server(() => {
    socket = connect()
    var shop = listener.wrap_outgoing(socket.id(), 10m)
    expect Net.write(socket, "publish {padded("a", 1, 688)}\n".repeat(4000)) is :sent
    if stops_sending { Net.shutdown(socket) }
    wait(10s)
    for number in 1..=4000 { expect shop.read_line(100) == published(number, 0, 0).bytes }
    if stops_sending { expect shop.read_line(100) fails :closed }
  })
}

test "a command with a bad argument is refused, and the connection stays open" with scenarios {
  with_server(() => {
    for line in ["publish", "publish \{} \{}", `publish {"a":{"b":1,"b":2}}`] {
      expect send("ann", line) is [reply] and reply.starts_with("error bad_record ")
    }

    for line in ["subscribe", "unsubscribe", "unsubscribe f g"] {
      expect send("ann", line) is [reply] and reply.starts_with("error bad_name ")
    }

    expect send("ann", "subscribe f") == ["error bad_filter at column 1, expected a field's name"]
    expect send("ann", " \t ") == []
    expect send("ann", "publish \{}") == [published(1, 0, 0)]
  })
}

test "a command's word is in lower case, and only a space ends it" with scenarios {
  with_server(() => {
    for i, line in ["PUBLISH \{}", "publish\{}", "publish\t\{}"] {
      reply = write_bytes("client-{i}", "{line}\n", 1s)
      expect reply.bytes() == "error bad_command expected publish, subscribe or unsubscribe\n"
      expect reply.is_closed()
    }

    expect send("shop", "publish \{}") == [published(1, 0, 0)]
  })
}
