// Reads the simulated machine's files.
import io
import server/scenarios { main_host, read_file }

pub fn names_in(folder: Path) -> List<Text> {
  main_host().run_function(() => io.list_names(folder) catch e { panic("{e}") })
}

// Everything under a folder, with what each file holds.
pub fn tree(folder: Path) -> Map<Text, Text?> {
  entries = main_host().run_function(() => io.walk(folder, _ => true) catch e { panic("{e}") })
  Map.of(entries, entry => (entry.name, read_file("{folder}/{entry.name}")))
}

pub fn drawing_of(number: Int) -> Text {
  read_file("shop/sealed/{number}/layout.svg") else panic("the plate has no drawing")
}

pub fn is_drawn(name: Str, number: Int) -> Bool {
  drawing_of(number).contains("<title>{name}</title>")
}
