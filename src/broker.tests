import ./contradiction
import ./event
import ./syntax

test "a client that leaves twice does no harm" {
  var broker = Broker.new()
  ann = broker.join()
  bob = broker.join()
  for id in [ann, bob] {
    broker.subscribe(id, "f", contradiction.check(syntax.parse("a = 1").filter), Cost {
      size: 5,
      value_count: 1,
    })
  }

  broker.leave(ann)
  broker.leave(ann)
  expect broker.publish(event.parse(`{"a":1}`)).subscribers == 1
}
