# Content filter broker

This is a message broker for developers who have outgrown topic names. A subscriber says which events
it wants by their contents, as in `amount > 500 and region in ("eu", "uk", "us")`. Publishers send
JSON records over TCP, and the broker passes each one to the subscribers whose filters it matches.

The broker breaks each filter into simple comparisons and indexes them, so a comparison that thousands
of filters share is made only once. It's proved that the index picks exactly the filters that checking
each in turn would pick. [What's proved, and what's tested](#whats-proved-and-whats-tested) says where
the proofs stop.

## Run it
Build the broker with the Stet toolchain, and start it on an address of your choice:

    stet build
    tmp/main --listen 127.0.0.1:7000

It has no sign-in, so listen only where you trust every client. It keeps nothing on disk, and nothing
for a client that's away, so each event is delivered at most once. SIGTERM shuts it down.

The environment variable `STET_MEMORY` sets the memory limit, from `16M` up. Two connections fit for
each MB, so `STET_MEMORY=256M` allows 512. Without it, the limit is the container's or the machine's.

On one core, the broker matched about 100,000 events a second against 10,000 filters of three
conditions. Against 100,000 of them it matched 7,000 a second, and took 105 MB.

## Try it
Start a fresh broker as above, and paste this into bash in another terminal. It opens one connection
for a subscriber and one for a publisher.

```bash
exec {subscriber}<>/dev/tcp/127.0.0.1/7000 {publisher}<>/dev/tcp/127.0.0.1/7000
receive() { read -r line <&"$1"; echo "$line"; }
ask() { echo "$2" >&"$1"; receive "$1"; }

ask $subscriber 'subscribe big amount > 500 and region in ("eu", "uk", "us")'
ask $publisher 'publish {"amount": 600, "region": "uk"}'
receive $subscriber
ask $publisher 'publish {"amount": "600", "region": "uk"}'
ask $subscriber 'subscribe big amount > 900 and amount < 100'
ask $subscriber 'subscribe big amount > 900'
```

It prints these lines:

```text
ok subscribed big after=0
ok published event=1 subscribers=1 comparisons=2
event 1 big {"amount":600,"region":"uk"}
ok published event=2 subscribers=0 comparisons=1
error contradiction no value of "amount" could match
ok replaced big after=2
```

The subscriber gets the first event. Nobody gets the second, because its amount is a text, and text is
never compared as a number. The broker then refuses a filter that nothing could match, and replaces
`big` with one that applies from event 3. You can also type the same commands into `nc 127.0.0.1 7000`.

## Subscribing and publishing
A command is one line of UTF-8 that ends in a newline, and it gets one reply. You can send many before
you read their replies, and one connection can both publish and subscribe. Only a reply shows that an
event was published.

| Command | Reply |
|-|-|
| `subscribe NAME FILTER` | `ok subscribed NAME after=N`, or `ok replaced NAME after=N` |
| `unsubscribe NAME` | `ok unsubscribed NAME after=N` |
| `publish RECORD` | `ok published event=N subscribers=S comparisons=C` |

Events are numbered from 1 each time that the broker starts. `after=N` says that the change applies
from event N + 1, and the reply arrives at just that point among your events. `subscribers` is the
number of copies that were queued, which may not all be read.

A filter's name belongs to its connection, and the filter ends when the connection does. Subscribing
with a name that you already have replaces that filter. A subscriber gets one line for each event,
which names all of its filters that matched, in the order of their bytes:

    event N NAME,NAME RECORD

Split what you receive on newlines alone. A record can hold a raw U+2028, which some functions, such as
Python's `splitlines`, also take for the end of a line.

## Records and filters
**A record** is a JSON object. Its numbers, texts and booleans can be compared, including those
inside its objects and lists. Numbers are exact decimals, so `5e2` equals `500.0`.

**A filter** is one or more conditions, joined by `and`. For "or", subscribe to several filters.
Write values as in JSON, and put a name in quotes unless it's only ASCII letters, digits and
underscores.

**A path** says what a condition is about. It's a name, followed by any mix of `.name` and `[]`, with
no spaces. `.name` goes to an object's member, and `[]` to every item of a list. On anything else, a
step reaches nothing. There are no positions, so `items[0]` is refused, and `items.0.qty` names a
member `0`. In quotes, `"a.b"` is one name. This filter matches this record:

    customer.tier = "gold" and tags[] = "urgent" and items[].qty > 5
    {"customer": {"tier": "gold"}, "tags": ["gift", "urgent"], "items": [{"qty": 1}, {"qty": 9}]}

A path's *values* are the numbers, texts and booleans at its end. Nulls, objects and lists there are
skipped. A path with no values is missing, and satisfies no condition but `is missing`.

| Condition | Holds when |
|-|-|
| `a = 1`, `a in (1, 2)` | at least one value is one of those |
| `a != 1`, `a not in (1, 2)` | every value is of the same type as those, and is none of them |
| `a < 1`, `a <= 1`, `a > 1`, `a >= 1` | at least one value is a number on that side of the bound, which has to be a number |
| `a is missing` | there are no values. `0`, `""` and `false` are values, and one in any item of a list is enough to fail it |

There's no `is not missing` or `is null`, and a field can still be named `is` or `missing`.

Since `!=` needs a value, it takes two filters to get every order that isn't tagged as a test:

    subscribe clean kind = "order" and tags[] != "test"
    subscribe bare kind = "order" and tags[] is missing

That assumes that `tags`, if it's there, is a list of texts. Neither filter matches an order with
`"tags": ["gift", 7]`, and `bare` matches one with `"tags": "test"`.

Four things may surprise you:
- **An empty list is missing.** `tags[] != "spam"` doesn't match `{"tags": []}`.
- **An object is missing.** `coupon is missing` also holds for `{"coupon": {"code": "X"}}`, so name
  something inside it, as in `coupon.code is missing`. Likewise, write `tags[]` for a list.
- **A nested number beyond the limits is skipped,** where one at the top gets `bad_record`. So
  `n[] > 5` doesn't match `{"n": [1e2000]}`. The number is still passed on as written.
- **Different items can meet different conditions.** `items[].sku = "A" and items[].qty > 5` matches
  an order for one A and nine B. There's no way to ask that it be the same item.

**A contradiction** is a filter that no record could match. `n[] > 5 and n[] < 1` isn't one, since a
list can hold both. `n[] = 1 and n[] != 1` is, and so is `a = 1 and a.b = 1`, which needs `a` to be
both a value and an object. `a is missing` only contradicts a comparison on `a` itself.

**`comparisons`** is how many times the index tested the event's values. On each path that has
values, that's:
- one lookup for each distinct value, if any filter has `=` or `in` there;
- one test for each distinct `!=`, however many values there are;
- each distinct lower bound against the largest number, and each distinct upper bound against the
  smallest, up to the first that fails on each side.

`is missing` compares no value, so it adds nothing.

## Errors
An error is the line `error CODE DETAIL`. A refused command changes none of your filters, and publishes
nothing.

| Code | Meaning | Closes the connection |
|-|-|-|
| `bad_record` | It isn't a JSON object, repeats a field, is over 100 levels deep, or has a top-level field whose number is over 34 digits or has an exponent beyond ±999 | no |
| `bad_filter` | It can't be read, has over 1000 values, or has a path with over 16 steps (names and `[]`) or over 256 bytes of names | no |
| `contradiction` | The named path's conditions clash, or it would have to be two of a value, an object and a list | no |
| `bad_name` | A name is 1 to 64 letters, digits, dots, dashes and underscores | no |
| `no_such_filter` | There's nothing to unsubscribe | no |
| `over_quota` | A connection can have 10,000 filters, with 2 MiB and 100,000 values in all | no |
| `full` | [Memory is short](#when-memory-is-short), or there's no room for a connection | if it isn't a reply |
| `bad_command` | The line isn't a command, or isn't UTF-8 | yes |
| `too_long` | A line can have 64 KiB | yes |
| `too_slow` | About 16 MiB of lines was waiting for you. You've been sent every event before the one named | yes |
| `idle` | For a minute, a client with no filters was silent, or a line was left unfinished | yes |
| `shutting_down` | The broker got SIGTERM | yes |

A filter's values and a connection's are counted as they're written, with repeats and bounds, and one
for each `is missing`.

## What's proved, and what's tested
Run `stet prove --thorough` to check the proofs, and `stet test --thorough --scripts` to run the tests.

These are proved for every input:
- **Matching.** The index finds exactly the filters that checking each in turn would, however
  filters have been added, replaced and removed. A filter doesn't match if a path that it compares
  is missing, and `is missing` holds exactly when no value was found at its path. A value only passes
  a comparison with a value of its own type. The order and the repetition of a path's values change
  neither what holds nor the count of comparisons.
- **Numbers.** Two numbers compare as exact arithmetic says, however they're spelled. The numbers that
  can be compared are just those that are spelled as in JSON and fit the limits above without
  rounding. (A zero can have any exponent that fits in 64 bits.) Refusing or skipping the rest is
  only tested.
- **Publishing** queues one copy, behind earlier messages, for each client with a filter that
  matches, and nothing for the others. The copy names each such filter once. A client first misses a
  copy just when 16 MiB is queued for it, counted as the lines that it would be sent, and then it gets
  no later event either.
- **A publisher's reply** has the event's number, the number of copies that were queued, and the
  count of comparisons that the rule above gives for the filters that are subscribed at the time.
- **Subscribing** puts the whole filter in place or changes nothing, and never touches another
  filter. A client's filters go when it leaves.
- **Refusing a filter.** Once a filter has been read, it's refused as a contradiction exactly when no
  record, however long, could match it. The path that's blamed is one that's at fault, and the
  broker never holds such a filter. Any other is accepted exactly when it's within the three limits
  of the quota, unless memory is short.
- **`after=N`.** The reply to a subscribe or an unsubscribe has the last event's number. It's queued
  behind the client's events up to that one, and ahead of all later ones.
- **Queued messages** stay in order until they're taken to be sent, or their client leaves or is
  dropped. A client that stays connected loses none. Each one that's taken is handed to its
  connection once, as the line that the protocol gives.
- **Making room** in memory drops only a client that's behind with its reading, and of those the one
  that's counted as holding the most. Nobody else loses a filter or a message by it. A client only
  counts as behind once its own connection hasn't taken a write, and a command only gets `full` once
  nobody is behind. It isn't proved that clients are dropped only when memory is short.
- **Memory.** Nothing is published or subscribed unless the check on memory has just passed.
  Unsubscribing doesn't depend on it.
- No index, sum or conversion in src/ goes out of range, apart from counters that would have to pass
  2^56.

Apart from numbers, the proofs begin once a line has been read as a command, and a record's values
have been found at the filters' paths. They end where output is handed to the connection. They don't
say that every line is carried out and answered, or that what's queued is ever sent.

A few things are checked as the broker runs, and it panics if one is false. They are that a client's id
is still in use, that a number's digits are digits, that an event's record is an object, and that an
outbox's size, all unhandled input and an event's count of comparisons each fit in 64 bits.

These are only tested:
- **Reading.** Commands, filters and records are read rightly, a record's values are found at each
  path, a filter's values are counted, and operators and errors mean what this page says. For these,
  generated conversations with the whole broker are compared with a plain one, in src/model.tests.
- **Sending.** A subscriber is woken and its socket is written to, it's disconnected with `too_slow`
  once it has missed an event, and the timeouts hold.
- **Closing.** What's still queued is sent when a connection ends, whatever the client sends meanwhile.
  The lines of a client that has closed are still carried out.
- **Races.** Publishers can send at once, while a filter is replaced or removed.
- **Clients that are behind.** The memory that each holds is counted rightly, dropping them makes room,
  and they're reset. Clients that keep up are neither refused nor cut off meanwhile.
- **When memory counts as short.** Repeats in a filter don't make it so. Filters leave room for events,
  whatever clients have done since, and one connection's leave room for another's. The broker recovers
  once subscribers catch up or leave, or filters are removed. It refuses a new connection when there's
  no room for one. Scripts in test/ and slow/ run the built program with a small `STET_MEMORY`.
- **Cost.** The costliest nested records and filters fit when memory is short, and hold nobody up. An
  event takes no longer for the `is missing` paths that it lacks.
- **Scale.** The built program agrees with a plain version on 20,000 filters, and handles the largest
  inputs.

## When you don't read
A client is **behind** when output is waiting for it that its connection won't take. If its connection
takes nothing for a minute, it's reset, with no error line. That can catch you in two ways:
- **Publishers have to read their replies.** One that writes many megabytes before reading any reply
  can block, and be reset after a minute with most of them unpublished.
- **A very slow reader can look stalled.** A subscriber that reads only about 2,000 bytes a second can
  be reset as if it read nothing.

## When a connection ends
**If you close without reading,** every whole line that has reached the broker is still carried out,
once and in order. But a long batch may not all arrive before the close, and you won't hear of a
refusal. A last line without a newline is ignored. Nothing is carried out after an error that closes
the connection, or once the broker has dropped or reset it.

**When an error closes your connection,** your filters go first. Unless the error is `full`, you're
then sent all that was queued, ahead of the error line and the close. Whatever you send meanwhile is
ignored. You can take as long as you need, but you're reset if your connection takes no output for a
minute, and short memory can cut you off sooner.

Once the broker has handed the last line to the system, it can't tell whether you're still reading. It
then gives up when you've sent nothing for five minutes, or after twenty in all. From then on, sending
anything resets the connection, which can lose what you haven't read.

**A shutdown** allows only about three seconds for sending what was queued, and then resets the
connection. During it, a publisher can get `ok published` after subscribers have been ended.

## When memory is short
When memory is too short for a `publish` or a `subscribe`, the broker drops clients that are behind
until there's room. It starts with the one that holds the most in waiting output and unhandled input.
A dropped client loses its filters and what was waiting, and its connection is reset, with no error
line. What it did receive has no gaps.

The command may wait up to a second for that. If there's still no room once nobody is behind, it gets
`full`. So a `subscribe` that gets `full` may first have dropped those who were behind. `unsubscribe`
works however short memory is.

One stalled subscriber of tiny events can take nearly 90 MB, if there's that much. Within its quota,
one connection's filters can take roughly 80 MB at worst. So several connections together can still
fill the broker, and then everyone's `subscribe` gets `full`. Filters always leave room for the longest
`publish`. NOTES.md says exactly when memory counts as short.
