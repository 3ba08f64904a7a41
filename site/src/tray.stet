// The next badge to be hung.
import unicode
import ./rules/badge { Stock, longest_name }

// A badge that's left blank gets the next of these.
const guests: List<Text> = [
  "Aunt Bea", "Mo", "Grandpa", "Priya", "The DJ", "Tom", "Yuki", "Plus One",
]

pub var stock = Stock.card
pub var name = ""
var guests_used = 0

pub live next_guest = guests[@guests_used % guests.size]
live is_blank = unicode.trim(@name).is_empty()

// Some phones' keyboards get past a field's limit.
pub live next_name: Text = if @is_blank {
  @next_guest
} else {
  unicode.trim(@name).first_chars(longest_name)
}

pub fn choose(chosen: Stock) { @stock = chosen }

pub fn write(text: Str) { @name = text }

pub fn move_on() {
  if @is_blank { @guests_used += 1 }
  @name = ""
}
