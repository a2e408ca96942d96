// These tests run the real main, and the real Python, on a simulated machine.
import server/scenarios { CommandResult, run_command, write_file }
import ./fixtures { setup_text }

fn with_tool(scene: fn()) {
  files: [(Str, [u8])] = [("setup", setup_text), ("rates", "currency,rate\nJPY,150\n")]
  scenarios.run(main, autostart: false, files: files, scene)
}

fn refused(message: Str) -> CommandResult {
  CommandResult { exit_code: 2, stderr: "ladders: {message}\n" }
}

const first_report = """
  United States (USD)
    monthly   4.99  keeps   4.2400 USD  new
    yearly   39.99  keeps  33.9900 USD  new
    Claim for yearly: Save 33% compared with 12 × monthly

  Japan (JPY)
    monthly  1000  keeps   4.2400 USD  new
    yearly   8000  keeps  33.9400 USD  new
    Claim for yearly: Save 33% compared with 12 × monthly

  Countries: 0 unchanged, 2 with new prices, 0 with no prices

  """

test "every country is priced" with scenarios {
  with_tool(() => {
    expect run_command("setup rates") == CommandResult { stdout: first_report }
  })
}

test "a country that can't be priced doesn't hide the others" with scenarios {
  with_tool(() => {
    write_file("setup", setup_text.replace(".99", "9.99"))
    ran = run_command("setup rates")
    expect ran.exit_code == 1 and ran.stderr == "ladders: 1 country can't be priced\n"
    expect ran.stdout.contains("(USD)\n  NO PRICES") and ran.stdout.contains("monthly  1000")
  })
}

test "a mistake in a file is reported with the file's name" with scenarios {
  with_tool(() => {
    expect run_command("setup absent") == refused("absent: no such file or folder")
    write_file("rates", "currency,rate\nJPY,1\nJPY,1\n")
    expect run_command("setup rates") == refused("rates: JPY has two rates")
    write_file("rates", "currency,rate\n")
    expect run_command("setup rates")
      == refused("setup: Japan uses JPY, which has no exchange rate")
  })
}
