// Keeps the short game in README.md true.
import server/scenarios
import ../main { transcript, with_machine }
import ../story

const readme: [u8] = embed "../../README.md"

test "the README's game runs as it's shown" with scenarios {
  text = readme.utf8() else panic("README.md isn't text")
  (_, some(rest)) = text.cut_text("```\n$ tmp/main ") else panic("README.md has no game")
  lines = rest.cut_text("```").0.lines()
  typed = lines[1..].filter_map(line => line.strip_prefix("> ")).join(",")
  shown = lines[1..].filter(line => not line.starts_with("> ")).join("\n")
  with_machine(() => {
    expect transcript(lines[0], typed) == "{story.opening}\n\n{story.rules}\n\n{shown}\n"
  })
}
