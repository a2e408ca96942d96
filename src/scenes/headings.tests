// Headings that repeat, in the current list and the rates.
import server/scenarios { CommandResult, read_file, run_command, write_file }
import ../main {
  Files, japan_list_with, japan_on_sale, japan_report, japan_saved, refused, update, with_files,
  would_drop,
}

with scenarios

test "columns of her own can share a heading, and are protected like any other" {
  list = japan_list_with("claims,claims,note,note", ",checked,a,b")
  with_files(Files { ..japan_on_sale, list }, () => {
    write_file("rates", "currency,source,rate,source\nJPY,bank,155,feed\n")
    write_file("draft", "plan,country,price,currency\nweekly,France,1.99,EUR\n")
    expect run_command("setup rates --current list") == CommandResult { stdout: japan_report }
    expect run_command("setup rates --current list --out draft")
      == CommandResult { stdout: japan_report }
    expect run_command(update) == would_drop(`"claims"`, "list")
    expect read_file("list") == list and read_file("draft") == japan_saved
  })
}

test "a repeat of a heading that's read is refused by name" {
  (file, headings) = each(("list", "country,plan,currency,price"), ("rates", "currency,rate"))
  (heading, padding) = (each(headings.split(',').list()), each("", " "))
  with_files(japan_on_sale, () => {
    write_file("./{file}", "note,note,{headings},{padding}{heading}\n")
    expect run_command(update) == refused("{file}: two columns are headed \"{heading}\"")
  })
}
