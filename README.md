# Content filter broker

A TCP broker that routes events by conditions on their fields. It breaks each filter into simple
comparisons and indexes them by field, so a comparison that thousands of filters share is made once.

    stet build
    tmp/main --listen 127.0.0.1:7000

It keeps nothing on disk and has no sign-in, so listen only where you trust every client.

## Try it
Connect twice, as with `nc 127.0.0.1 7000`. The lines marked `>` are the ones that you type.

    subscriber> subscribe big amount > 500 and region in ("eu", "uk", "us")
    subscriber  ok subscribed big after=0
    publisher > publish {"amount": 600, "region": "uk"}
    publisher   ok published event=1 subscribers=1 comparisons=2
    subscriber  event 1 big {"amount":600,"region":"uk"}
    publisher > publish {"amount": "600", "region": "uk"}
    publisher   ok published event=2 subscribers=0 comparisons=1
    subscriber> subscribe big amount > 900 and amount < 100
    subscriber  error contradiction no value of "amount" could match
    subscriber> subscribe big amount > 900
    subscriber  ok replaced big after=2

## The protocol
A command is one line of UTF-8, and gets one reply. You can send many before you read their replies,
and one connection can both publish and subscribe.

| Command | Reply |
|-|-|
| `subscribe NAME FILTER` | `ok subscribed NAME after=N`, or `ok replaced NAME after=N` |
| `unsubscribe NAME` | `ok unsubscribed NAME after=N` |
| `publish RECORD` | `ok published event=N subscribers=S comparisons=C` |

Events are numbered from 1. `after=N` says that the change applies from event N + 1, and the reply
arrives at just that point among your events. Names belong to the connection, and its filters end
with it. A subscriber gets one line for each event, which names all of its filters that matched:

    event N NAME,NAME RECORD

**A record** is a JSON object. Its numbers, texts and booleans can be compared. A null, a list or an
object is passed on, but counts as missing. Numbers are exact decimals, so `5e2` equals `500.0`.

**A filter** is one or more conditions, joined by `and`. For "or", subscribe to several filters.
Write values as in JSON, and put a field's name in quotes unless it's only ASCII letters, digits and
underscores.

| Condition | Holds when the field is |
|-|-|
| `a = 1`, `a in (1, 2)` | one of the values |
| `a != 1`, `a not in (1, 2)` | of the same type as the values, and none of them |
| `a < 1`, `a <= 1`, `a > 1`, `a >= 1` | a number on that side of the bound, which has to be a number |

**`comparisons`** is how many times the index tested one of the event's values. On each field, that's
one lookup for every `=` and `in`, one test for each distinct `!=`, and one for each distinct lower
or upper bound, up to the first that fails.

**An error** is `error CODE DETAIL`. A refused command changes nothing.

| Code | Meaning | Closes the connection |
|-|-|-|
| `bad_record` | It isn't a JSON object, repeats a field, is over 100 levels deep, or has a field whose number is over 34 digits or has an exponent beyond ±999 | no |
| `bad_filter` | It can't be read, or has over 1000 values or a field's name of over 256 bytes | no |
| `contradiction` | No value of the named field could satisfy the filter | no |
| `bad_name` | A name is 1 to 64 letters, digits, dots, dashes and underscores | no |
| `no_such_filter` | There's nothing to unsubscribe | no |
| `over_quota` | A connection can have 10,000 filters, of 2 MiB in all | no |
| `full` | The broker is short of memory, or of room for connections | if it isn't a reply |
| `bad_command` | The line isn't a command | yes |
| `too_long` | A line can have 64 KiB | yes |
| `too_slow` | About 16 MiB was waiting for you. You've been sent every event before the one named | yes |
| `idle` | For a minute, a client with no filters was silent, or a line was left unfinished | yes |
| `shutting_down` | The broker got SIGTERM | yes |

## What's proved, and what's tested
Proved, for every input:
- The index finds exactly the filters that checking each in turn would, however filters have been
  added, replaced and removed.
- Publishing queues one copy, behind earlier messages, for each client with a filter that matches,
  and nothing for the others. A client with no room is marked instead, and nothing is published to a
  marked client.
- A filter doesn't match if one of its fields is missing, and a value only passes a comparison with
  a value of its own type.
- Subscribing puts the whole filter in place or changes no filter, and never touches another one.
  A client's filters go when it leaves.
- The check for contradictions names a field only if no value could satisfy it, and passes a filter
  only if every field has such a value.
- No index, sum or conversion in src/ goes out of range, apart from counters that would have to pass
  2^56. Four assumptions are checked at run time, such as that a client's id is still in use.

Only tested:
- Reading commands, filters, records and numbers, and what each operator means.
- Writing the queued messages to the socket, and disconnecting a client that has been marked.
- That a replacement's reply falls between the right two events, while publishers send at once.
- The counts in a publisher's reply.
- The built program, with 20,000 filters against a plain version, and with the largest inputs.

The refusal when memory is short was only tried by hand, with `STET_MEMORY=128M`.

On one core, it matched about 100,000 events a second against 10,000 filters of three conditions,
and 7,000 a second against 100,000 of them, which took 105 MB.
