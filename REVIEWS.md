# Reviews

Each review describes the commit that it names. The four bugs below have since been fixed, as has the
loss of events from a publisher that closes without reading.

## 2027-01-07, of 69d45ba
One bug was found. Everything here was seen in the built broker, over loopback.

### Bug: a subscriber that keeps up is cut off as `too_slow` by a short burst
**Input.** No memory limit is set. The subscriber sends `subscribe fI amount > I` for each I from 0
to N - 1, reads the replies, and from then on does nothing but read. Every event is
`publish {"amount":20000}`, and each publisher sends all of its lines in one write and reads its
replies. Each row was run ten times, on a fresh broker.

| N | Who publishes | All the event lines come to | What the subscriber got |
|-|-|-|-|
| 10,000 | the subscriber itself, 30 events | 1.8 MB | 25 events, and then `error too_slow you were sent no events from 26 on`, every time |
| 10,000 | 40 connections at once, one event each | 2.4 MB | 27 to 30 events, and then `too_slow`, every time |
| 100 | 100 connections at once, 64 events each | 2.7 MB | 2,543 to 2,799 of the 6,400, and then `too_slow`, every time |

**The right answer** is every event, on a connection that stays open. NOTES.md's rule 1 gives me each
event that my filters match, and README.md keeps `too_slow` for when "about 16 MiB was waiting for
you". It also allows 10,000 filters, many commands before their replies are read, and publishing and
subscribing on one connection. Here the whole burst is under 3 MB, and the subscriber is waiting in a
read when it begins. It isn't slow: with N = 10,000 it gets all of 1,000 events (59 MB, in about a
second) when one other connection sends them.

**What the program did.** It closed the connection, which ends all of its filters, and the rest of the
events were lost. Their publishers got `ok published` with `subscribers=0`.

### For the owner to decide
These follow README.md or NOTES.md, or aren't ruled out by them, but could hurt a user.
- **A publisher that closes without reading loses events.** It wrote 1,000 lines of `publish {"a":1}`
  and closed its socket, and 128 were published. If it closes only its sending side and reads the
  replies, all are.
- **A last line with no newline is dropped in silence.** `publish {"k":1}` and then closing the sending
  side gets no reply, no error and no event.
- **A nested number of over 34 digits counts as missing, with no warning.**
  `{"o":{"total":600.1000000000000227373675443232059478759765625}}`, which is the float 600.1 written
  in full, matches `o.total is missing` and not `o.total > 500`. At the top it gets `bad_record`.
- **A field of the wrong shape counts as missing.** `{"kind":"order","tags":"test"}` matches
  `kind = "order" and tags[] is missing`, so a test order reaches someone who asked for the others.
  With `["gift",7]`, a real order doesn't match `tags[] != "test"`.
- **A very slow reader is reset as if it read nothing.** With 8 MB waiting, one that read 2,000 bytes
  every second was reset after about a minute. One that read 10,000 a second got everything.
- **A shutdown ends subscribers before publishers.** After SIGTERM, a publisher that kept sending got
  replies to 1.2 million more events than the subscriber was sent before its `shutting_down`.
- **`\u2028` in a record's text is passed on unescaped.** That's valid JSON, but a subscriber that splits
  on Unicode's line breaks, as Python's `splitlines` does, sees a line that the publisher made up.

### Tried, with nothing wrong
- 100,000 random commands from four connections, against a model written from README.md. Matches,
  contradictions, `after=` and `comparisons` all agreed, with nested paths and `is missing`.
- The limits on lines, paths, depth, numbers and values; repeated fields, escapes and bad UTF-8; text
  that looks like HTTP; and the filters that are costliest to check (7 ms at most).
- Replacing a filter 300 times while four publishers sent, closing the sending side after 200,000
  commands, a shutdown with 10 MB owed, and the one-minute timeouts.
- One event that matches 600,000 filters, and events once filters had filled 32 to 256 MB.
- Fifty clients that stalled, flooded or read by fits and starts, in 32 to 128 MB. A publisher was never
  refused, and a subscriber that kept up lost nothing.

## 2027-01-07, a second review, of 56576bb
Three more bugs were found, worst first. The code hasn't changed, so the one above is still open.
Everything here was seen in the built broker, over loopback. "A 1 KB event" is
`publish {"k":1,"p":"xx…"}` with 1,000 x's.

### Bug: a filter that repeats a condition gets `full` from a nearly empty broker, and resets others
**Input.** `STET_MEMORY=256M`.
1. A sends `subscribe fI kind = "order" and customer = I` for each I from 0 to 9,999.
2. B sends `subscribe a k = 1`, and pauses while someone publishes 5,000 1 KB events. The whole
   process now takes 18 MB.
3. C sends `subscribe x kind = "order" and kind = "order" and …`, with that condition 1,000 times.
4. B reads.

**The right answer** is `ok subscribed` for C, and all 5,000 events for B. README.md allows 1,000 values
"with repeats", and keeps `full` and dropping for when memory is short. By NOTES.md, that's at 179 MB,
counting enough "to double the parts of the index that it adds to", which is far off at 18 MB. If 999
of C's conditions are on other fields, C is accepted and B gets everything.

**What the program did,** in five runs of five. C got `error full the broker is short of memory`, and B
was reset after fewer than 400 events, and lost its filter. These did the same, in one run each:
- At 64M, with three connections like A, just 20 repeats (28 MB in use).
- With no limit, on a 24 GiB machine, the 551st filter of `a = 1` 1,000 times, at 100 to a connection
  (114 MB in use). At 1G it's the 25th, so one connection within its quota can do it.

### Bug: a slow subscriber that also publishes loses its last events and its `too_slow` line
**Input.** No memory limit is set. A subscriber sends `subscribe a k = 1`, and pauses while someone
publishes 30,000 1 KB events, of which about 15,100 get `subscribers=1`. It then reads steadily, a line
every 20 ms, and sends `publish {"alive":true}` every three seconds. This takes five minutes.

**The right answer** is each event that was counted, and then `error too_slow`, which says where they
stop. NOTES.md says that when a connection ends, it's "sent all that was queued, ahead of any error
line". A subscriber that sends nothing does get all of that, even at a line every 30 ms.

**What the program did.** It reset the connection shortly before the end, in the midst of steady reading.
The last 18 to 198 events were lost, and there was no error line. That was so in ten runs of ten: three
as above, and seven at a line every 30 ms, with a `publish` every one or three seconds.

It's quicker to see with `bad_command`. Queue 1,000 such events, send `ping`, and then read 20,000 bytes a
second while publishing every three seconds. After 38 seconds it was reset, with 744 events.

### Bug: once filters fill memory, a small burst stops large events, even after everyone catches up
**Input.** `STET_MEMORY=128M`.
1. 220 connections each send `subscribe a k = 1`.
2. Others send `subscribe fN pN in (…)`, at 50 to a connection, each with 1,000 texts of 36 bytes that
   are all different. They stop at the first `full`, which comes after about 260.
3. `publish {"p":"xx…"}`, with 60,000 x's, is accepted.
4. Four connections each send 64 of `publish {"k":1}` at once, and every subscriber reads all 256.
5. After 2 or 30 seconds of quiet, step 3 is sent again.

**The right answer** is `ok published`, as in step 3. The filters are the same and nothing is waiting.
NOTES.md says that "filters alone don't stop a `publish`", and README.md that "the broker recovers once
subscribers catch up or leave".

**What the program did.** It answered `error full` in seven runs of seven. In two it refused 20,000 x's as
well, and in two it still refused step 3 a second after all 220 had left. Events of 5 KB were accepted.

### For the owner to decide
These follow README.md or NOTES.md, or aren't ruled out by them, but could hurt a user.
- **A `subscribe` that's refused anyway resets whoever is behind.** With 64M full of filters, one more got
  `full`, and a subscriber that had paused for just 600 1 KB events was reset.
- **A large batch that's written before any reply is read hangs, and is mostly lost.** 200,000 lines of
  `publish {"kind":"order","amount":600}` worked. With 400,000, the write was reset after a minute, and
  about 8,000 had been published. README.md says only "You can send many before you read their replies".
- **`items.0.qty` is accepted, though there are no positions.** For `{"items":[{"qty":9}]}`,
  `items.0.qty > 5` doesn't match, and `items.0.qty is missing` does. `items[0].qty` gets `bad_filter`.
- **One record in Latin-1 closes the connection,** with `bad_command`, and so ends its filters. Other bad
  records get `bad_record`, and it stays open.
- **README.md doesn't say how few connections fit:** two for each MB of `STET_MEMORY`. At 64M, the 129th
  got `full` while the broker took about 5 MB.

### Tried, with nothing wrong
- 200,000 random records, most of them damaged, against Python's JSON parser. The same ones were
  refused, apart from numbers beyond the limits, the rest arrived with the same contents, and no error
  took two lines. Also some 80 odd commands, filters and records by hand.
- 10,000 subscribers to one stream, and 2,000 with events of 60 KB. Each got every event.
- 60,000 connections that subscribed and were reset, which left no memory or descriptors behind.
- Bursts of the costliest events against four million values. Other clients waited 0.3 seconds at most.
- Events that match every filter, with 64-byte names, once those had filled 32 to 512 MB.
- Clients that send 15 MB of events to themselves and begin to read late, in 32 and 64 MB.
- Staying behind for 150 seconds, with and without sending; closing the sending side while behind; and
  restarting on the same port.
