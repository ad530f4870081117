// The tests of whole commands are in scenes/, with a file for each rule.
import server/scenarios { run_command, write_file }
import ./scenes/helpers/commands { submitting }
import ./scenes/helpers/refusals { failure }
import ./scenes/helpers/shops { with_shop }

// Runs a scene on a simulated machine that has these files, and the real main as its program.
pub fn with_files(files: [(Str, [u8])], scene: fn()) {
  scenarios.run(main, autostart: false, files: files, scene)
}

test "bad input is refused, with the reason" with scenarios {
  with_shop(() => {
    expect run_command(submitting("a", "peg", "301"))
      == failure(1, "the part is refused: it's taller than the printer can build")
    expect run_command(submitting("a", "peg") + " --clearance 0")
      == failure(1, "the part is refused: its clearance is less than the printer's")
    expect run_command("init") == failure(1, "that shop exists, with other settings")
    expect run_command(submitting("a", "x")) == failure(2, `"x": no such file or folder`)
    write_file("blank", "..\n")
    expect run_command(submitting("a", "blank")) == failure(2, "blank: the outline has no #")
    expect run_command("--shop other " + submitting("a", "peg"))
      == failure(2, "there's no shop at other. Make one with init")
    expect run_command(submitting("../a", "peg")).exit_code == 2
    expect run_command(submitting("a", "peg", "0")).exit_code == 2
  })
}
