// A shop is written out here file by file, so that a change to what's read or printed is noticed.
import server/scenarios { CommandResult, run_command }
import /src/main { with_files }
import ./helpers/commands { output, submitting }
import ./helpers/refusals { archived_part, failure }

const printer = `{"width":20,"depth":10,"cell":1.000,"clearance":1,"max_height":300.000,`
  + `"layer":0.050,"setup_minutes":120,"recoat_seconds":9,"melt_rate":5.000}`

const plate = `{"parts":[{"part":{"name":"strut","alloy":"Ti64","height":10.000,"due":"2027-03-15",`
  + `"clearance":1,"outline":{"width":2,"depth":2,"blocks":[{"left":0,"top":0,"right":2,`
  + `"bottom":2}]},"serial":1},"spot":{"x":0,"y":0,"turn":"unturned"},"is_pinned":false}]}`

const preview: [u8] = embed "saved_shop.svg"

fn in_works(arguments: Str) -> Text { "--shop works {arguments}" }

test "a saved shop is pinned, submitted to and drawn" with scenarios {
  files: [(Str, [u8])] = [
    ("cube", "##\n##\n"),
    ("ring", "###\n#.#\n###\n"),
    ("works/printer.json", printer),
    ("works/sealed/.keep", ""),
    ("works/open/1/plate.json", plate),
    ("works/parts/strut/last.json", `{"plate":1,"serials":[1]}`),
    ("works/parts/old/last.json", `{"plate":2,"serials":[1]}`),
    ("works/drawn/2/1.json", `{"names":["old"]}`),
  ]
  with_files(files, () => {
    location = "part=strut plate=1 status=open x=0 y=0 turn=0 pinned=yes"
    expect output(in_works("pin strut")) == location
    expect output(in_works(submitting("strut", "cube"))) == "{location} added_seconds=0 moved=0"
    expect run_command(in_works(submitting("strut", "cube", "11")))
      == failure(1, "a different strut is on plate 1")
    expect output(in_works(submitting("ring", "ring") + " --due 2027-03-12 --clearance 3"))
      == "part=ring plate=1 status=open x=5 y=0 turn=0 pinned=no added_seconds=18 moved=0"
    expect run_command(in_works(submitting("old", "cube", alloy: "Q"))) == archived_part("old", 2)
    expect run_command(in_works(submitting("mast", "cube", "300.001")))
      == failure(1, "the part is refused: it's taller than the printer can build")

    smudge = run_command(in_works(submitting("smudge", "-")), input: "##\n#x\n")
    expect (smudge.exit_code, smudge.stdout) == (2, "") and smudge.stderr.contains("column")
    expect run_command(in_works("draw 1")) == CommandResult { stdout: preview.utf8_lossy() }
  })
}
