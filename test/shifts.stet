// Shifts all but one needle of the widest bed to and fro in the built program, PROGRAM.
import io
import ./terminal_driver { Driver }

fn main() {
  rows = "shift 1 f1-9998\n< A knit f2-9999\nshift -1 f2-9999\n> A knit f1-9998\n"
  io.save("swatch.knit", "needles 9999\n> A knit f1-9998\n{rows.repeat(15)}")
  var driver = Driver.start()
  driver.wait_for("This program has none.")
  driver.press("Gp", "Pass 60 of 61 (line 61), step 19998 of 19998: rack to 0")

  // Half of the nearby offsets fail only after thousands of needles have been tried.
  io.save("swatch.knit", "needles 9999\n> A knit f1-9999 b5000\nshift 1 f1-5000\n")
  driver.press("r", "2 Shift refused: f5000 faces loops on b5000, and no nearby offset has room")
  driver.quit()
}
