// Opens a program for the widest bed in the built program, PROGRAM, and jumps about in it.
import io
import ./terminal_driver { Driver }

fn main() {
  rib = "knit f1-9999/2 b2-9999/2\n"
  panel = "needles 9999\n{"> A {rib}< A {rib}".repeat(25)}"
  io.save("swatch.knit", "{panel}drop f1\n")
  var driver = Driver.start()
  driver.wait_for("Ready to knit 51 passes")
  driver.press("G", "Dropped stitch at f1: 1 loop let go, and a ladder of 49")
  driver.wait_for("Pass 51 of 51")
  driver.press("kJ\r", "Pass 40 of 51 (line 41), step 9999 of 9999: knit f1 in A")
  driver.press("p", "Pass 39 of 51 (line 40), step 9999 of 9999: knit f9999 in A")

  io.save("swatch.knit", "{panel}cut A\ndrop f1\n")
  driver.press("r", "52 Fastened off at f1")
  driver.press("w", "Loop: fastened off")
  driver.quit()
}
