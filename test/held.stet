// Holds stitches through 60,000 rows and racks in the built program, PROGRAM. If each rack climbed
// the wales a row at a time, the driver would give up before the program had opened.
import io
import ./terminal_driver { Driver }

fn main() {
  rows = "< A knit f1-21/2\nrack 1\n> A knit f1-21/2\nrack 0\n".repeat(30_000)
  io.save("swatch.knit", "needles 21\n> A knit f1-21/2 b2-20/2\n{rows}rack 8\n")
  var driver = Driver.start()
  driver.wait_for("14 Held loop on b2: missed by 7 passes, and there since pass 1")
  driver.press("Gp", "Warnings: 10 of 30 so far")
  driver.wait_for("120002 Long span of A from f1 to b2: racked to 9 needle spaces")
  driver.press("w", "Warnings: 30 of 30 so far")
  driver.press("p", "Warnings: 10 of 30 so far")
  driver.quit()
}
