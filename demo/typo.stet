// The first example in README.md.

import rounded { Sheet }

fn main() {
  var sheet = Sheet.new()
  sheet.figure("rent", "41.2", :half_up)
  sheet.figure("wages", "35.6", :half_up)
  sheet.figure("other", "12.9", :half_up)
  sheet.figure("costs", "89.9", :half_up)
  sheet.sum("costs", ["rent", "wages", "other"])
  Console.print("{sheet.check()}")
}
