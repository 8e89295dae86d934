// Large records and texts, for filling queues and memory.

pub const padding = "x".repeat(50_000)

// The filter `k = KEY` matches this record. It has `size` bytes of padding.
pub fn padded(key: Int, size: Int) -> Text { "\{\"k\":{key},\"p\":\"{"x".repeat(size)}\"}" }

pub fn large(key: Int) -> Text { padded(key, padding.size) }
