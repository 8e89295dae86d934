// The state that all connections share. It's edited in place, and each call of `Hub` runs to its
// end before the next begins.

pub shared port Hub = Broker { publish }

pub type Broker { event_count: Size = 0 }

pub fn Broker.new() -> Broker { Broker {} }

// Returns the event's number. The first event is number 1.
pub fn Broker.publish(edit self) -> Size {
  @event_count += 1
  @event_count
}
