// The example in README.md. Change the two together.
import system { FakeDisk }
import ../screens { samples }
import ./helpers { Visit, escape }

with Fs, Disk, FileInfo, FileControl = FakeDisk.new()

test "README.md's example on the samples runs as shown" {
  var visit = Visit.of_bytes(samples())
  owls: List<Text> = ["owl-1991.ans +1", "owl-1994.ans", "owl-xmas.ans"]
  expect visit.press("").contains("7 pictures in 6 files")
  expect visit.captions_after("/sysop") == owls
  expect visit.bottom_line_after("\r").contains("r reworkings")
  expect visit.captions_after("r") == ["owl-1994.ans", "owl-xmas.ans"]
  expect visit.press("").contains("91% alike╗") and visit.press("").contains("88% alike")
  expect visit.captions_after(escape) == owls
  expect visit.captions_after(escape).has("cove.ans")
  expect visit.captions_after("/rules\r") == ["lighthouse.ans p2"]
  expect visit.title_after("\r") == "lighthouse.ans, page 2 of 3"
  expect visit.press("n").contains("Login:")
  expect visit.bottom_line_after("s") == "Saved lighthouse-p3.txt"
  _ = visit.press("q")
  expect visit.session.has_quit()
}
