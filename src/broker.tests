import ./contradiction
import ./event
import ./syntax

test "a client that leaves twice does no harm" {
  var broker = Broker.new()
  ann = broker.join()
  bob = broker.join()
  for id in [ann, bob] {
    broker.subscribe(id, "f", contradiction.check(syntax.parse("a = 1").filter), Cost {
      size: 5,
      value_count: 1,
    })
  }

  broker.leave(ann)
  broker.leave(ann)
  expect broker.publish(event.parse(`{"a":1}`)).subscribers == 1
}

test "those who are behind go in order of the output and the input that they hold" {
  var broker = Broker.new()
  (reader, subscriber, publisher, light) =
    (broker.join(), broker.join(), broker.join(), broker.join())
  broker.reply(reader, "x".repeat(9000))
  broker.reply(subscriber, "x".repeat(3000))
  broker.fall_behind(subscriber, 100, 0)
  broker.fall_behind(publisher, 100, 5000)
  broker.fall_behind(light, 1000, 1000)

  // The reader holds the most, and has yet to show whether it will take it.
  expect broker.make_room(true) == :too_soon
  for id in [publisher, subscriber, light] { expect broker.make_room(false) == :dropped(id) }
  expect broker.make_room(false) == :nobody_behind
  expect broker.waiting_count(reader) == 1 and broker.load().input == 0
}

test "a second client isn't dropped while the first is giving back its memory" {
  var broker = Broker.new()
  (ann, bob) = (broker.join(), broker.join())
  broker.fall_behind(ann, 200, 0)
  broker.fall_behind(bob, 100, 0)
  expect broker.make_room(true) == :dropped(ann)
  expect broker.make_room(true) == :too_soon
  broker.leave(ann)
  expect broker.make_room(true) == :dropped(bob)
}
