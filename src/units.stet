// The sizes of things. Every total that these allow is under 10^15, which JSON readers keep exact.

pub type CartonSize = Int where 1 <= it <= 1_000_000

pub type Name = Text
  where not it.is_blank() and it.char_count() <= 100, "must be 1 to 100 characters"
