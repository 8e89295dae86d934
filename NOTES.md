# Notes

## Open questions about the spec
None.

## Rules that must always hold
1. I get an event exactly when one of my filters matches it, as if every filter had been checked in
   turn. I get it once, and in the order that it was published. Several items that satisfy one
   condition never make up for another that fails, and the order or repetition of items changes
   neither the match nor the count of comparisons.
2. Only a value of its own type satisfies my comparison, even if that's `!=`. So a path with no values
   never does, and text is never compared as a number. No number is rounded before it's compared.
   `PATH is missing` isn't a comparison, and holds for just those records that have no value there.
3. When I replace a filter, each event meets either the old one or the new one, never both and never
   neither. If the new one is refused, for any reason, the old one stays.
4. My filter is refused as a contradiction exactly when no record, however long, could match it.
5. My filter is refused as over quota exactly when it would pass one of the three limits.
6. I never miss an event without being disconnected, and can tell that I was cut off. I'm only too
   slow once about 16 MiB of lines is waiting for me, and can then read them all, and where they stop.
   A slow subscriber never holds me up: a client that isn't reading never gets my command refused, or
   me disconnected while I keep up.
7. No shape of record or filter exhausts memory or holds up other clients. Filters alone never stop a
   `publish`, whatever was sent and read before.

## Other rules that a user would notice
- A client that publishes an event matching its own filter gets the event before the reply.
- Texts and field names are compared byte for byte, after JSON's escapes. Half a surrogate pair is
  read as U+FFFD.
- A record is passed on without its white space, or the escapes that JSON doesn't need. Its numbers
  and the order of its fields are kept.
- A path's 256 bytes of names are counted after JSON's escapes, and without quotes, dots or `[]`.
- An operator needs no space after `[]`, just as after a quoted name, so `a[]in (1)` is accepted.
- Only numbers that a record can hold count, so a range with no 34-digit number in it is a contradiction.
- A command's word is in lower case, and only a space ends it. Blank lines get no reply.
- Closing the sending side ends a connection. Its filters go, and it's then sent all that was queued.
- After its error line, a client that's neither sending nor receiving gives up its place at once to
  a new one that would otherwise get `full`.
- A client that's behind when it closes stays behind until its last lines have been carried out. So
  if memory is short meanwhile, it can still be dropped, and the rest are lost.
- A client's lines wait while it's behind. If it's then too slow, they're never carried out.
- The memory that a client holds is its waiting lines, with 64 bytes more for each and a shared
  record counted in full, and its unhandled input. That input counts at its peak, and as at least
  64 KiB, until all is handled.
- If clients that are behind leave no room for any `publish` or `subscribe`, they're dropped without
  waiting for one to arrive, since there might be no room even to read it.
- Up to 4 MiB of a client's input is read ahead while it's behind, or less if memory is getting short.
  A bad line there is only found in its turn, so until then the client's writes can block.
- Memory is short at 70% of the limit. Memory that a command could need counts as used: 32 bytes for
  each byte of its line, or else 64 for each queued message and 128 for each filter. A `subscribe`
  also needs enough to double the parts of the index that it adds to, each once, and 5 MiB more, and
  16 KiB for each connection that there's room for, which is about 3% of the memory. So a command may
  be refused while a smaller one isn't. A malformed one may get `full` in place of its own error.
  Unhandled input counts twice over.
