# Reviews

## 2027-01-07, of 69d45ba
One bug was found. Everything here was seen in the built broker, over loopback.

### Bug: a subscriber that keeps up is cut off as `too_slow` by a short burst
**Input.** No memory limit is set. The subscriber sends `subscribe fI amount > I` for each I from 0
to N - 1, reads the replies, and from then on does nothing but read. Every event is
`publish {"amount":20000}`, and each publisher sends all of its lines in one write and reads its
replies. Each row was run ten times, on a fresh broker.

| N | Who publishes | All the event lines come to | What the subscriber got |
|-|-|-|-|
| 10,000 | the subscriber itself, 30 events | 1.8 MB | 25 events, and then `error too_slow you were sent no events from 26 on`, every time |
| 10,000 | 40 connections at once, one event each | 2.4 MB | 27 to 30 events, and then `too_slow`, every time |
| 100 | 100 connections at once, 64 events each | 2.7 MB | 2,543 to 2,799 of the 6,400, and then `too_slow`, every time |

**The right answer** is every event, on a connection that stays open. NOTES.md's rule 1 gives me each
event that my filters match, and README.md keeps `too_slow` for when "about 16 MiB was waiting for
you". It also allows 10,000 filters, many commands before their replies are read, and publishing and
subscribing on one connection. Here the whole burst is under 3 MB, and the subscriber is waiting in a
read when it begins. It isn't slow: with N = 10,000 it gets all of 1,000 events (59 MB, in about a
second) when one other connection sends them.

**What the program did.** It closed the connection, which ends all of its filters, and the rest of the
events were lost. Their publishers got `ok published` with `subscribers=0`.

### For the owner to decide
These follow README.md or NOTES.md, or aren't ruled out by them, but could hurt a user.
- **A publisher that closes without reading loses events.** It wrote 1,000 lines of `publish {"a":1}`
  and closed its socket, and 128 were published. If it closes only its sending side and reads the
  replies, all are.
- **A last line with no newline is dropped in silence.** `publish {"k":1}` and then closing the sending
  side gets no reply, no error and no event.
- **A nested number of over 34 digits counts as missing, with no warning.**
  `{"o":{"total":600.1000000000000227373675443232059478759765625}}`, which is the float 600.1 written
  in full, matches `o.total is missing` and not `o.total > 500`. At the top it gets `bad_record`.
- **A field of the wrong shape counts as missing.** `{"kind":"order","tags":"test"}` matches
  `kind = "order" and tags[] is missing`, so a test order reaches someone who asked for the others.
  With `["gift",7]`, a real order doesn't match `tags[] != "test"`.
- **A very slow reader is reset as if it read nothing.** With 8 MB waiting, one that read 2,000 bytes
  every second was reset after about a minute. One that read 10,000 a second got everything.
- **A shutdown ends subscribers before publishers.** After SIGTERM, a publisher that kept sending got
  replies to 1.2 million more events than the subscriber was sent before its `shutting_down`.
- **`\u2028` in a record's text is passed on unescaped.** That's valid JSON, but a subscriber that splits
  on Unicode's line breaks, as Python's `splitlines` does, sees a line that the publisher made up.

### Tried, with nothing wrong
- 100,000 random commands from four connections, against a model written from README.md. Matches,
  contradictions, `after=` and `comparisons` all agreed, with nested paths and `is missing`.
- The limits on lines, paths, depth, numbers and values; repeated fields, escapes and bad UTF-8; text
  that looks like HTTP; and the filters that are costliest to check (7 ms at most).
- Replacing a filter 300 times while four publishers sent, closing the sending side after 200,000
  commands, a shutdown with 10 MB owed, and the one-minute timeouts.
- One event that matches 600,000 filters, and events once filters had filled 32 to 256 MB.
- Fifty clients that stalled, flooded or read by fits and starts, in 32 to 128 MB. A publisher was never
  refused, and a subscriber that kept up lost nothing.
