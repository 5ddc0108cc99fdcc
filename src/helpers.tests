// Helpers that several modules' tests share.

// Splits a list such as "CAT COT" into words or patterns.
pub fn words(list: Str) -> List<List<u8>> { list.words().map(word => copy word.bytes) }
