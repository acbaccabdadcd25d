// The thresholds that the guesses about names go by. NOTES.md uses the same words for them.

// "Most". Many rules take such a vote, and each is a rule of its own.
pub fn is_over_half(count: Int, whole: Int) -> Bool { count * 2 > whole }

// The same vote, for the rules where a tie is enough.
pub fn is_at_least_half(count: Int, whole: Int) -> Bool { count * 2 >= whole }

// This is one rule wherever it's asked: whether a number has a value of its own in nearly every
// shot, as a page or a counter does and a chapter doesn't. It leaves room for some repeats.
pub fn is_nearly_all(count: Int, whole: Int) -> Bool { count * 4 > whole * 3 }

// This is one rule too: whether one number has so many more values than another in the same names
// that this outweighs what the words before them say.
pub fn far_outnumbers(many: Int, few: Int) -> Bool { many >= few * 3 }

expect is_over_half(3, 5) and not is_over_half(3, 6)
expect is_at_least_half(3, 6) and not is_at_least_half(3, 7)
expect is_nearly_all(10, 13) and not is_nearly_all(9, 12)
expect far_outnumbers(6, 2) and not far_outnumbers(5, 2)
