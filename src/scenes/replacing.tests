// Which files --out may replace, by whatever path or link.
import csv
import file_details
import io
import random
import server/scenarios { CommandResult, read_file, run_command, write_file }
import ../main {
  Files, first_list, first_report, first_run, japan_list, japan_list_with, japan_on_sale,
  japan_report, japan_saved, refused, update, with_files, would_drop,
}

with scenarios

fn needs_current(name: Str) -> CommandResult {
  refused("--out would overwrite {name}: give it as --current, or delete it to start afresh")
}

fn not_a_list(name: Str) -> CommandResult {
  refused("--out would overwrite {name}, which isn't a price list: save under another name")
}

type Route = same_name | dotted | absolute | symbolic_link | hard_link

// Returns a path that leads to the file "list".
fn Route.make(self) -> Path {
  host = scenarios.main_host()
  match self {
    :same_name => return "list"
    :dotted => return "./list"
    :absolute => return "/here/list"
    :symbolic_link => host.run_function(() => file_details.make_symlink("list", "link"))
    :hard_link => host.run_function(() => file_details.make_hard_link("list", "link"))
  }

  "link"
}

// Unlike read_file, this follows links.
fn read_through(path: Path) -> List<u8> { scenarios.main_host().run_function(() => io.read(path)) }

test "the list can't replace the setup or the rates" {
  name = each("setup", "rates")
  with_files(first_run, () => {
    expect run_command("setup rates --out ./{name}") == refused("--out would overwrite {name}")
  })
}

test "a device isn't taken for a list" {
  with_files(first_run, () => {
    expect run_command("setup rates --out /dev/null") == CommandResult { stdout: first_report }
  })
}

test "forgetting --current doesn't replace the list on sale" {
  with_files(japan_on_sale, () => {
    expect run_command("setup rates --out list") == needs_current("list")
    expect read_file("list") == japan_list
    expect run_command(update) == CommandResult { stdout: japan_report }
  })
}

test "without --current, a file is only saved over if it's empty" (
  contents: List<u8>,
  route: Route,
) {
  with_files(first_run, () => {
    write_file("list", contents)
    out = route.make()
    ran = run_command("setup rates --out {out.display()}")
    if contents.is_empty() {
      expect ran == CommandResult { stdout: first_report } and read_through(out) == first_list.bytes
    } else {
      expect ran == needs_current(out.display()) and read_through(out) == contents
    }
  })
}

test "with --current, her notes aren't taken for a draft" {
  with_files(japan_on_sale, () => {
    write_file("notes", "Raise prices in spring\n")
    expect run_command("setup rates --current list --out notes") == not_a_list("notes")
    expect read_file("notes") == "Raise prices in spring\n"
  })
}

// Drawn contents can be a price list, since they lean toward the texts in this project.
fn is_draft(contents: [u8]) -> Bool {
  text = contents.utf8() else return false
  rows = csv.rows(text, ',') catch _ { return false }
  headings = rows.first() else return false
  needed = ["country", "plan", "currency", "price"].map(
    name => headings.find_where(heading => heading.trim() == name)
  )
  saved = needed + [headings.find_where(heading => heading.trim() == "claims")]
  for row in rows {
    for at, cell in row {
      if not cell.is_blank() and not saved.has(at) { return false }
    }
  }

  not needed.has(none)
}

test "with --current, a file is only saved over if it's empty or a draft" (
  contents: List<u8>,
  route: Route,
) {
  with_files(japan_on_sale, () => {
    write_file("current", japan_list)
    write_file("list", contents)
    out = route.make()
    ran = run_command("setup rates --current current --out {out.display()}")
    if contents.is_empty() or is_draft(contents) {
      expect ran == CommandResult { stdout: japan_report }
        and read_through(out) == japan_saved.bytes
    } else {
      expect ran is CommandResult { exit_code: 2, stdout: "", .. }
      expect ran.stderr.contains(out.display()) and read_through(out) == contents
    }
  })
}

test "a draft can be just the four headings, with no line break" {
  with_files(japan_on_sale, () => {
    write_file("draft", "country,plan,currency,price")
    expect run_command("setup rates --current list --out draft")
      == CommandResult { stdout: japan_report }
    expect read_file("draft") == japan_saved
  })
}

test "a draft that can't be read isn't replaced" {
  (row, problem): (List<u8>, Str) =
    each(([0xff], "it isn't UTF-8 text"), (['"'], "a quote isn't closed, on line 5"))
  draft = concat([japan_list, row])
  with_files(japan_on_sale, () => {
    write_file("draft", draft)
    expect run_command("setup rates --current list --out draft") == refused("draft: {problem}")
    expect read_through("draft") == draft
  })
}

test "saving doesn't drop a column of her own, and a draft is still replaced" {
  with_ids = japan_list_with("claims,product_id", ",app")
  with_files(Files { ..japan_on_sale, list: with_ids }, () => {
    expect run_command("setup rates --current list --out ./list")
      == would_drop(`"product_id"`, "./list")
    expect read_file("list") == with_ids

    write_file("draft", with_ids)
    expect run_command("setup rates --current list --out draft")
      == would_drop(`"product_id"`, "draft")
    expect read_file("draft") == with_ids

    write_file(
      "draft",
      each(japan_list, "plan,country,price,currency\nweekly,France,1.99,EUR\n", ""),
    )
    expect run_command("setup rates --current list --out draft")
      == CommandResult { stdout: japan_report }
    expect read_file("list") == with_ids and read_file("draft") == japan_saved
  })
}

test "her list keeps its own column when --current names a copy" {
  list = japan_list_with("product_id", "app")
  with_files(Files { ..japan_on_sale, list }, () => {
    write_file("backup", list)
    expect run_command("setup rates --current backup --out list")
      == would_drop(`"product_id"`, "list")
    expect read_file("list") == list
  })
}

test "an empty column and the columns' order don't keep the list from being saved" {
  rows = [
    "plan,country,currency,price,claims,",
    "monthly,Japan,JPY,800,,",
    "yearly,Japan,JPY,6600,, ",
    "family,Japan,JPY,1480,,",
  ]
  with_files(Files { ..japan_on_sale, list: rows.join("\n") + "\n" }, () => {
    expect run_command(update) == CommandResult { stdout: japan_report }
    expect read_file("list") == japan_saved
  })
}

// Row 0 has the headings, and row 4 has no price.
type RowIndex = Int where 0 <= it <= 4

// A column beyond the five, which has text in one row or in none.
data Extra { text_at: RowIndex?, has_spaces: Bool }

fn Extra.cells(self, number: Size) -> List<Text> {
  List.filled_by(5, row => {
    if @text_at == row { "mine, {number}" } else if @has_spaces { " ".repeat(number) } else { "" }
  })
}

test "her list is saved over just when it has no text outside the five columns" (
  extras: List<Extra>,
  order: u64,
  route: Route,
) {
  var columns: List<List<Text>> = [
    ["country", "Japan", "Japan", "Japan", ""],
    ["plan", "monthly", "yearly", "family", ""],
    ["currency", "JPY", "JPY", "JPY", ""],
    ["price", "800", "6600", "1480", ""],
    ["claims", "", "Save 30%", "", ""],
  ]
  for at, extra in extras { columns.push(extra.cells(at + 1)) }
  var rng = random.new(order), table = csv.Writer.for_programs(',')
  rng.shuffle(edit columns)
  for row in 0..5 { table.write_row(columns.map(cells => cells[row])) }
  list = table.take_text()

  with_files(Files { ..japan_on_sale, list }, () => {
    out = route.make()
    ran = run_command("setup rates --current list --out {out.display()}")
    if columns.find_where(cells => cells.any(cell => cell.starts_with("mine"))) is some(at) {
      heading = columns[at][0]
      name = if heading.starts_with("mine") { "\"{heading}\"" } else { "{at + 1}" }
      expect ran == would_drop(name, out.display()) and read_through(out) == list.bytes
    } else {
      expect ran == CommandResult { stdout: japan_report }
        and read_through(out) == japan_saved.bytes
    }
  })
}
