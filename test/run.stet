// Steps through a small program in the built program, PROGRAM, and reloads it after edits.
import io
import ./terminal_driver { Driver }

fn main() {
  io.save("swatch.knit", "needles 4\n> A knit f1-4\n")
  var driver = Driver.start()
  driver.wait_for("Ready to knit 1 pass")
  driver.press("n", "knit f4 in A")

  // A broken file leaves the old program in place, and a mended one replaces it.
  io.save("swatch.knit", "needles 4\n> A knit f1-5\n")
  driver.press("r", "Not reloaded: swatch.knit:2: f1-5 is off the bed")
  driver.wait_for("knit f4 in A")
  io.save("swatch.knit", "needles 5\n> B knit f1-5\n")
  driver.press("r", "knit f5 in B")
  driver.wait_for("Reloaded")
  driver.quit()
}
