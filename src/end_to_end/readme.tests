// The example in README.md, which has to run as it's shown.
import server/scenarios { read_file }
import /src/key_codes { ctrl_u, left }
import ./machine { exported_file, on_machine, press, screen, start }

const readme: Str = embed "../../README.md"

// What's sent for a key that the example names, or for text that it has in backticks.
fn sent(key: Str) -> Str {
  match key {
    "Enter" => "\r"
    "Ctrl-U" => ctrl_u
    "Left" => left
    else => key.strip_prefix("`")?.strip_suffix("`") else panic("{key} isn't a key")
  }
}

fn keys_of_example() -> Text {
  (_, some(rest)) = readme.cut_text("| Step | Keys |\n|-|-|\n") else panic("it has the steps")
  var keys = ""
  for step in rest.cut_text("\n\n").0.lines() {
    [_, _, listed, _] = step.split('|').list() else panic("a step has two columns")
    for key in listed.trim().split_text(", ") { keys.add(sent(key)) }
  }

  keys
}

test "the example's keys give its screen and its page" with scenarios {
  on_machine(() => {
    program = start("Deadline day")
    press(program, keys_of_example(), "Exported to")
    expect readme.contains("```\n{screen(program).trim_end()}\n```")
    cheapest = "cheapest split would cost 1,076.00 USD"
    page = read_file(exported_file) else panic("nothing was exported")
    expect readme.contains(cheapest) and page.contains(cheapest)
    expect page.contains("truck holds only 8 packs.")
  })
}
