// A bolt is a part, a joint and a position.
pub type Position = Int where 1 <= it <= 999
