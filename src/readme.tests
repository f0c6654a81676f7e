// The example in README.md has to run as it's shown.
import server/scenarios
import ./machine { lists_text, press, quit, screen_of, start }
import ./main { with_delivery }
import ./samples { demo_files }

const readme: [u8] = embed "../README.md"

// Returns what's in each of its blocks of plain text.
fn pictures() -> List<Text> {
  text = readme.utf8_lossy()
  text.split_text("```text\n").list()[1..].map(rest => copy rest.cut_text("\n```").0)
}

fn trimmed_lines(text: Str) -> List<Text> { text.lines().map(line => copy line.trim_end()) }

test "the demo gives the screen and the lists that README.md shows" with scenarios {
  [screen, lists] = pictures() else panic("README.md has two pictures")
  with_delivery(demo_files(), () => {
    process = start()
    press(process, "aa", "Planned 1 Core pack to High Street.")
    expect trimmed_lines(screen_of(process)) == trimmed_lines(screen)

    press(process, "Ap", "Picking lists")
    quit(process)
    for list in lists.split_text("\n\n") { expect lists_text().contains("{list}\n\n") }
    expect lists_text().count("From the warehouse") == 6
      and lists_text().count("Transfer from") == 2
  })
}
