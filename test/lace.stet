// Opens 300,000 loops of lace on the widest bed in the built program, PROGRAM, and finds its slip.
import io
import ./terminal_driver { Driver }

// Two rows, with eyelets in the first. The stitches up to `last_returned` come back to the front.
fn repeat_up_to(last_returned: Int) -> Text {
  "transfer f3-9995/4\nrack 1\ntransfer b3-{last_returned}/4\nrack 0\n"
    + "> A knit f1-9999 eyelet f3-9995/4\n< A knit f1-9999\n"
}

fn main() {
  rows = "> A knit f1-9999\n< A knit f1-9999\n"
  lace = repeat_up_to(9995).repeat(10) + repeat_up_to(9991)
  io.save("swatch.knit", "needles 9999\n{rows}{lace}{rows.repeat(3)}")
  var driver = Driver.start()
  driver.wait_for("Warnings: 0 of 2 so far")
  driver.wait_for("67 Unfinished eyelet at f9995: pass 63 left its stitch on b9995")
  driver.wait_for("73 Held loop on b9995: missed by 7 passes, and there since pass 63")
  driver.press("ww", "Loop: on b9995")
  driver.press("}}", "Warnings: 1 of 1 so far (limits: span 4, loops 3, misses 8)")

  // The title still fits if nearly every loop has a warning.
  marked = rows.replace("\n", " eyelet f1-9999\n")
  io.save("swatch.knit", "needles 9999\n{marked.repeat(15)}")
  driver.press("r", "Warnings: 289971 of 289971 so far (limits: span 4, loops 3, misses 8)")
  driver.quit()
}
