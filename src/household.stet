// What a household has told the broker about itself.
import time

pub type Name = Text where 1 <= it.size <= 64 and is_one_word(it)

fn is_one_word(text: Str) -> Bool {
  text.char_list().all(c => not c.is_space() and not c.is_unsafe_to_print())
}

pub type MonthLength = Int where 29 <= it <= 30

// `first` is the date of the first fast, on the household's own calendar.
pub data Ramadan { first: time.Date, length: MonthLength }

pub data Household { ramadan: Ramadan? = none }
