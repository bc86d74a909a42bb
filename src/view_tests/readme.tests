// The example in README.md runs as it's shown.
import system { FakeDisk }
import ../typing { clear_field, down, left, right }
import ./editor { after_typing }

with Fs, Disk, FileInfo, FileControl = FakeDisk.new()

const readme: [u8] = embed "../../README.md"

fn without_spaces(text: [u8]) -> List<u8> { text.filter(byte => not byte.is_space()) }

test "the keys in README.md give its screen and its coordinates" {
  var editor = after_typing([
    "6000x4000\r",
    "k\rTower\r",
    "e\t{clear_field}3700,700\t{clear_field}1100x1700\r",
    "w{left.repeat(30)}{down.repeat(30)}\rStudents\r",
    "x{right.repeat(30)}{down.repeat(30)}\rBins\r",
    "s",
  ])
  expect readme.contains(editor.screen.trim_end())

  banner = `
    {
      "name": "Wide banner",
      "ratio": {"width": 3, "height": 1},
      "headline_percent": {"width": 35, "height": 30},
      "pinned": false,
      "crop": {"x": 0, "y": 550, "width": 6000, "height": 2000},
      "headline": {"x": 800, "y": 1250, "width": 2100, "height": 600},
      "in_the_way": []
    }
    `
  expect without_spaces(readme).contains(without_spaces(banner))
  expect without_spaces(Fs.files["campus.json"]).contains(without_spaces(banner))

  editor.press("q")
  expect editor.session.has_quit()
}
