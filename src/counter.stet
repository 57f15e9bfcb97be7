// This holds the only panic that decoding can reach, so that a claim can name it.

// At a million lines a second, a count takes over 2,000 years to get this far.
pub fn next(count: Size) -> Size { Size.of(count + 1) else panic("a count has passed 2^56") }
