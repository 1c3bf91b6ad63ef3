// Checks a poll's published results, first as they should have been printed and then with a typo.

import rounded { Sheet }

// 1,204 people were asked. The share who were unsure wasn't printed, and nor was the number who
// said yes.
fn poll(no_share: Str) -> Sheet {
  var sheet = Sheet.new()
  sheet.figure("asked", "1,204", :exact)
  sheet.figure("said no", "499", :exact)
  sheet.blank("said yes")
  sheet.figure("yes", "47%", :half_up)
  sheet.figure("no", no_share, :half_up)
  sheet.blank("unsure")
  sheet.figure("everyone", "100%", :exact)

  sheet.sum("everyone", ["yes", "no", "unsure"])
  sheet.percent("yes", "said yes", "asked")
  sheet.percent("no", "said no", "asked")
  sheet
}

fn main() {
  for no_share in ["41.4%", "41.0%"] {
    verdict = poll(no_share).check()
    Console.print("With no at {no_share}, the poll is {verdict}")
    for name in ["said yes", "unsure"] {
      if verdict.bounds(name) is some(bounds) {
        Console.print("  {name} is in {bounds.widened(2)}")
      }
    }
  }
}
