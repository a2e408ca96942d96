// Headings that repeat, or nearly do, in the current list and the rates.
import server/scenarios { CommandResult, read_file, run_command, write_file }
import ../main {
  Files, japan_list_with, japan_on_sale, japan_report, japan_saved, refused, update, with_files,
  would_drop,
}

with scenarios

test "columns of her own can share a heading, and are protected like any other" {
  list = japan_list_with("claims,claims,note,note", ",checked,a,b")
  with_files(Files { ..japan_on_sale, list }, () => {
    write_file("rates", "currency,source,rate,source\nJPY,bank,155,feed\n")
    write_file("draft", "plan,country,price,currency\nweekly,France,1.99,EUR\n")
    expect run_command("setup rates --current list") == CommandResult { stdout: japan_report }
    expect run_command("setup rates --current list --out draft")
      == CommandResult { stdout: japan_report }
    expect run_command(update) == would_drop(`"claims"`, "list")
    expect read_file("list") == list and read_file("draft") == japan_saved
  })
}

test "a repeat of a heading that's read is refused by name" {
  (file, headings) = each(("list", "country,plan,currency,price"), ("rates", "currency,rate"))
  (heading, padding) = (each(headings.split(',').list()), each("", " "))
  with_files(japan_on_sale, () => {
    write_file("./{file}", "note,note,{headings},{padding}{heading}\n")
    expect run_command(update) == refused("{file}: two columns are headed \"{heading}\"")
  })
}

test "a heading with a no-break space or a line break isn't a repeat, and is her own" {
  (heading, named) = each(("price\u{a0}", "price\u{a0}"), ("\"price\n\"", "price"))
  list = "country,plan,currency,price,{heading}\nJapan,monthly,JPY,800,780\n"
  with_files(Files { ..japan_on_sale, rates: "JPY,150", list }, () => {
    expect run_command("setup rates --current list").stdout
      .contains("monthly   800  keeps   4.1200 USD  unchanged")
    expect run_command(update) == would_drop("\"{named}\"", "list") and read_file("list") == list
  })
}

test "a line break or a form feed around a heading is only ignored in a file that's replaced" {
  heading = each("\"price\n\"", "\"\rprice\"", "price\u{c}")
  with_files(japan_on_sale, () => {
    write_file("draft", "country,plan,currency,{heading}\n")
    ran = run_command("setup rates --current draft")
    expect ran.exit_code == 2 and ran.stderr.contains("price: there's no column with this name")
    expect run_command("setup rates --current list --out draft")
      == CommandResult { stdout: japan_report }
    expect read_file("draft") == japan_saved
  })
}
