// These tests run the real main on a simulated machine.
import crc
import io
import tasks
import server/scenarios {
  CommandResult, check_all_or_nothing, check_concurrent, main_host, read_file_bytes, run_command,
  write_file,
}

// ## Helpers

// Runs a test's commands on a machine that has an empty catalog in the folder `shop`.
fn with_catalog(scene: fn()) {
  scenarios.run(main, autostart: false, () => {
    expect run_command("shop init") == CommandResult {}
    scene()
  })
}

// Runs a command that has to succeed, and returns what it printed.
fn shop(command: Str, input: Str = "") -> Text {
  outcome = run_command("shop {command}", input: input)
  expect outcome.exit_code == 0 and outcome.stderr == ""
  outcome.stdout
}

fn failure(exit_code: u8, message: Str) -> CommandResult {
  CommandResult { exit_code, stderr: "coins: {message}\n" }
}

fn read_pages() -> List<u8> {
  read_file_bytes("shop/pages") else panic("the catalog exists")
}

fn file_size() -> Int { read_pages().size }

fn page_bytes(number: Size) -> List<u8> { copy read_pages()[number * 8192..(number + 1) * 8192] }

fn put_back_page(number: Size, bytes: [u8]) {
  var pages = read_pages()
  pages[number * 8192..(number + 1) * 8192].copy_from(bytes)
  write_file("shop/pages", pages)
}

fn damage_page(number: Size, at: Size = 8000) {
  var pages = read_pages()
  pages[number * 8192 + at] ^= 1
  write_file("shop/pages", pages)
}

// Changes a byte of a page, and gives the page a checksum to match.
fn forge_byte(number: u32, at: Size, byte: u8) {
  var pages = read_pages()
  start = Int(number) * 8192
  pages[start + at] = byte
  checksum = crc.crc32c(0, concat([number.le_bytes(), pages[start..start + 8188]]))
  pages.store_le32(start + 8188, checksum)
  write_file("shop/pages", pages)
}

// The change to the disk that gives the journal its permissions. If it fails, the journal stays
// private to its owner, and the command goes on.
const journal_chmod = 1

// Fails the command's disk at the first point where that leaves a journal.
fn interrupt(command: Str) {
  for changes_that_pass in journal_chmod + 1..20 {
    main_host().edit_disk(disk => { disk.failing_changes = [changes_that_pass] })
    expect run_command("shop {command}").exit_code == 4
    if read_file_bytes("shop/journal") is not none { return }
  }

  panic("the command never left a journal")
}

// Runs a command once for each of its calls to the disk, and makes that call fail.
fn outcomes_of_failed_calls(command: Str) -> List<CommandResult> {
  sound = run_command(command)
  var outcomes = List<CommandResult>()
  for calls_that_pass in 0..40 {
    main_host().edit_disk(disk => { disk.failing_calls = [calls_that_pass] })
    outcome = run_command(command)
    if main_host().edit_disk(disk => not replace(edit disk.failing_calls, []).is_empty()) {
      expect outcome == sound  // It made fewer calls, so each has had its turn.
      return outcomes
    }

    outcomes.push(outcome)
  }

  panic("the command made more calls than were tried")
}

// Every command that opens the catalog has to fail like this, and leave its files alone. `list` has
// to print `listed` first, and `named` on standard error.
fn expect_every_command_to_give(expected: CommandResult, listed: Str = "", named: Str = "") {
  files = (read_pages(), read_file_bytes("shop/journal"))
  for command in [
    "add dime", "read 2:0", "update 2:0 dime", "append 2:0 worn", "delete 2:0", "shrink", "list",
    "layout",
  ] {
    stdout = if command == "list" { listed } else { "" }
    stderr = if command == "list" { named + expected.stderr } else { expected.stderr }
    expect run_command("shop {command}") == CommandResult { ..expected, stdout, stderr }
    expect (read_pages(), read_file_bytes("shop/journal")) == files
  }
}

// ## Catalogs to start from

// Entry 2:0 is at home, and entry 2:1 has moved to page 3. Pages 2, 3 and 4 have about 1,100, 200
// and 3,200 bytes free.
fn with_crowded_catalog(scene: fn()) {
  with_catalog(() => {
    expect shop("add cent") + shop("add dime") == "2:0\n2:1\n"
    expect shop("add", input: "a".repeat(7000)) == "2:2\n"
    _ = shop("update 2:1", input: "d".repeat(2000))
    expect shop("add", input: "b".repeat(6000)) == "3:1\n"
    expect shop("add", input: "c".repeat(5000)) == "4:0\n"
    scene()
  })
}

// Entry 2:0 has its index on page 2, and parts on pages 3, 4 and 5. Entries 2:1 and 5:1 are short.
fn with_long_entry(scene: fn()) {
  with_catalog(() => {
    expect shop("add", input: "h".repeat(17_000)) == "2:0\n"
    expect shop("add", input: "a".repeat(8000)) + shop("add", input: "b".repeat(200))
      == "2:1\n5:1\n"
    scene()
  })
}

// Entry 2:0 is short. Pages 3, 4 and 5 held its parts, and are now unused.
fn with_unused_pages(scene: fn()) {
  with_catalog(() => {
    expect shop("add", input: "h".repeat(17_000)) + shop("update 2:0 cent") == "2:0\n"
    expect file_size() == 6 * 8192
    scene()
  })
}

// Entries 2:0, 3:0 and 4:0 have 5,000 bytes each, and then a bit is flipped in each of these pages.
fn with_damaged_pages(numbers: [Size], scene: fn()) {
  with_catalog(() => {
    for letter in ["a", "b", "c"] { _ = shop("add", input: letter.repeat(5000)) }
    for number in numbers { damage_page(number, at: 100) }
    scene()
  })
}

// ## The commands

test "entries are added, read, updated, deleted and listed" with scenarios {
  with_catalog(() => {
    expect shop("list") == ""
    expect shop("add '1909-S VDB cent'") == "2:0\n"
    expect shop("add '1916-D dime'") == "2:1\n"
    expect shop("update 2:0", input: "1909-S VDB cent\nVF-30\n") == ""
    expect shop("read 2:0") == "1909-S VDB cent\nVF-30\n"
    expect shop("list") == "2:0\t1909-S VDB cent\\nVF-30\n2:1\t1916-D dime\n"
    expect shop("delete 2:1") == ""
    expect shop("add -- '-1 denarius'") == "2:2\n"
    expect shop("update 2:0 cent") == ""
    expect shop("list") == "2:0\tcent\n2:2\t-1 denarius\n"
    expect run_command("shop read 2:1") == failure(1, "there's no entry 2:1")
  })
}

test "a note moves an entry, which is still found only by its own identifier" with scenarios {
  with_catalog(() => {
    var history = "1804 dollar"
    for sale in 1..1000 { history.add("; sale {sale}, lot {7 * sale}") }
    note = "VF-30\tfull bands, in tray A\\7; sold for €1,250, ex Hale, lot 18"

    expect shop("add", input: "{history.first_bytes(8099)}.\n") == "2:0\n"
    expect shop("add '1916-D dime'") == "2:1\n"
    expect shop("append 2:1 '{note}'") == ""
    expect run_command("shop delete 3:0") == failure(1, "there's no entry 3:0")
    expect shop("layout") == """
      page 2: 70 bytes free
        2:0 entry, 8,100 bytes
        2:1 forwards to 3:0
      page 3: 8,098 bytes free
        3:0 moved from 2:1, 77 bytes

      """
    expect shop("read 2:1") == "1916-D dime\n{note}\n"
  })
}

test "a note goes on a line of its own, unless the description was empty" with scenarios {
  with_catalog(() => {
    expect shop("add '1804 dollar'") + shop("add ''") == "2:0\n2:1\n"
    expect shop("append 2:1 '1916-D dime'", input: "ignored") == ""
    expect shop("append 2:0", input: "PR-62\n\n") == ""
    expect shop("append 2:0 -", input: "ex Hale\n") == ""
    expect shop("append 2:0 -- '- sold'") == ""
    expect shop("read 2:0") == "1804 dollar\nPR-62\n\nex Hale\n- sold\n"
    expect shop("read 2:1") == "1916-D dime\n"
  })
}

test "an append places a record just as an update would" with scenarios {
  (id, size) = (each("2:0", "2:1"), each(1, 170, 171, 1154, 1155, 3000, 6174))
  with_crowded_catalog(() => {
    pages = read_pages()
    _ = shop("update {id}", input: shop("read {id}") + "n".repeat(size))
    expected = (shop("layout"), shop("list"))

    write_file("shop/pages", pages)
    _ = shop("append {id}", input: "n".repeat(size))
    expect (shop("layout"), shop("list")) == expected
  })
}

test "the layout shows a record that has moved twice, one pointer away" with scenarios {
  with_crowded_catalog(() => {
    _ = shop("update 2:1", input: "n".repeat(3000))
    _ = shop("delete 2:0")
    expect shop("layout") == """
      page 2: 1,165 bytes free
        2:0 deleted
        2:1 forwards to 4:1
        2:2 entry, 7,000 bytes
      page 3: 2,176 bytes free
        3:0 vacant
        3:1 entry, 6,000 bytes
      page 4: 170 bytes free
        4:0 entry, 5,000 bytes
        4:1 moved from 2:1, 3,000 bytes

      """
  })
}

test "a listing escapes what would control the terminal, and read doesn't" with scenarios {
  with_catalog(() => {
    description = "\u{1b}[2J\u{0}\u{7f}\u{9b}\u{202e}"
    expect shop("add", input: description) == "2:0\n"
    expect shop("list") == "2:0\t" + `\u001b[2J\u0000\u007f\u009b\u202e` + "\n"
    expect shop("read 2:0") == "{description}\n"
  })
}

test "a mistaken command changes nothing" with scenarios {
  with_catalog(() => {
    expect shop("add cent") == "2:0\n"
    expect run_command("shop init") == failure(1, "there's already a catalog in that folder")
    expect run_command("shpo add dime")
      == failure(1, "there's no catalog in that folder (init makes one)")
    expect run_command("shop update 2:0")
      == failure(1, "no description was given, and standard input is empty")
    expect run_command("shop update 2:0", input: [0xff])
      == failure(1, "the description isn't UTF-8")
    for id in ["2", "2:", ":0", "2:0:0", "2:+0", "2:65536", "4294967298:0"] {
      expect run_command("shop delete {id}").exit_code == 2
    }

    expect shop("list") == "2:0\tcent\n"
  })
}

// ## Giving a description or a note

test "standard input loses one final newline, and nothing else" with scenarios {
  (input, description) = each(
    ("cent", "cent"),
    ("cent\n", "cent"),
    ("cent\n\n", "cent\n"),
    ("\n", ""),
    ("\n\n\n", "\n\n"),
    ("cent\r\n", "cent\r"),
    ("\u{feff}\n cent\t \n", "\u{feff}\n cent\t "),
  )
  with_catalog(() => {
    expect shop("add", input: input) == "2:0\n"
    expect shop("read 2:0") == "{description}\n"

    // So piping `read` into `update` changes nothing.
    expect run_command("shop update 2:0", input: shop("read 2:0"))
      == if description == "" { failure(1, "the description is empty") } else { CommandResult {} }
    expect shop("read 2:0") == "{description}\n"
  })
}

test "any argument but a lone dash is stored just as it's given" with scenarios {
  argument = each(" cent\n", " -", "- ", "-\n", "--", "---")
  with_catalog(() => {
    expect shop("add -- '{argument}'", input: "ignored") == "2:0\n"
    expect shop("read 2:0") == "{argument}\n"
  })
}

test "a dash stands for standard input" with scenarios {
  with_catalog(() => {
    expect shop("add -", input: "1909-S VDB cent\n") == "2:0\n"
    expect shop("update 2:0 -", input: "1909-S VDB cent\nVF-30, ex Hale\n") == ""
    expect run_command("shop update 2:0 -")
      == failure(1, "no description was given, and standard input is empty")
    expect shop("add -- -", input: "1916-D dime\n") == "2:1\n"
    expect shop("add", input: "-\n") == "2:2\n"
    expect shop("add -- '- no date'", input: "not this\n") == "2:3\n"
    expect shop("list")
      == "2:0\t1909-S VDB cent\\nVF-30, ex Hale\n2:1\t1916-D dime\n2:2\t-\n2:3\t- no date\n"
  })
}

test "any input has the same outcome with a dash as with no argument" (text: Text) with scenarios {
  set_time_limit(120s)
  command = each("add", "update 2:0", "update 2:1", "append 2:0")
  dash = each("-", "-- -")
  input = each(
    copy text.bytes,
    concat([text, [0xff]]),
    concat([text, "x".repeat(8175)]),
    concat([text, "x".repeat(1_000_000)]),
  )
  with_catalog(() => {
    expect shop("add cent") == "2:0\n"
    pages = read_pages()
    expected = (run_command("shop {command}", input: input), shop("list"))

    write_file("shop/pages", pages)
    expect (run_command("shop {command} {dash}", input: input), shop("list")) == expected
  })
}

test "a note that's empty or can't be added is refused, and changes nothing" with scenarios {
  with_catalog(() => {
    expect shop("add cent") == "2:0\n"
    pages = read_pages()
    for (argument, input) in [("''", "ignored"), ("", ""), ("-", ""), ("", "\n"), ("-", "\n")] {
      expect run_command("shop append 2:0 {argument}", input: input)
        == failure(1, "the note is empty")
    }

    expect run_command("shop append 2:1 worn") == failure(1, "there's no entry 2:1")
    expect run_command("shop append 2:0", input: [0xff])
      == failure(1, "the description isn't UTF-8")
    expect run_command("shop append 2:0", input: "x".repeat(999_996))
      == failure(1, "a description can have at most 1000000 bytes")
    expect run_command("shop append").exit_code == 2
    expect read_pages() == pages
  })
}

test "an update to an empty description is refused, however it's given" with scenarios {
  with_catalog(() => {
    expect shop("add '1909-S VDB cent'") + shop("add", input: "\n") == "2:0\n2:1\n"
    pages = read_pages()
    for id in ["2:0", "2:1"] {
      for (argument, input) in [("", "\n"), ("-", "\n"), ("''", "not this\n"), ("-- ''", "")] {
        expect run_command("shop update {id} {argument}", input: input)
          == failure(1, "the description is empty")
      }
    }

    expect read_pages() == pages

    // A newline or a space is still text.
    expect shop("update 2:1", input: "\n\n") == ""
    expect shop("list") == "2:0\t1909-S VDB cent\n2:1\t\\n\n"
    expect shop("update 2:1 ' '") + shop("read 2:1") == " \n"
  })
}

// ## Long descriptions

test "the longest description for one page can move, and a longer one is in parts" with scenarios {
  with_catalog(() => {
    longest = "x".repeat(8175)
    expect shop("add cent") + shop("add dime") == "2:0\n2:1\n"
    expect shop("update 2:0", input: "{longest}\n") == ""
    expect shop("list") == "2:0\t{longest}\n2:1\tdime\n"
    expect shop("layout").contains("  3:0 moved from 2:0, 8,175 bytes\n")

    expect shop("update 2:0 {longest}y") == ""
    expect shop("list") == "2:0\t{longest}y\n2:1\tdime\n"
    expect shop("layout") == """
      page 2: 0 bytes free
        2:0 forwards to 3:0
        2:1 entry, 4 bytes
        2:2 part 1 of 2:0, 8,151 bytes
      page 3: 8,159 bytes free
        3:0 moved from 2:0, in 2 parts
      page 4: 8,148 bytes free
        4:0 part 2 of 2:0, 25 bytes

      """
    for command in ["read 4:0", "update 4:0 cent", "append 4:0 worn", "delete 4:0"] {
      expect run_command("shop {command}") == failure(1, "there's no entry 4:0")
    }

    expect shop("update 2:0 {longest}") == ""
    expect shop("layout").contains("  3:0 moved from 2:0, 8,175 bytes\npage 4: 8,186 bytes free\n")
  })
}

test "a description can have 1,000,000 bytes, and a longer one is refused" with scenarios {
  with_catalog(() => {
    longest = "€".repeat(333_333) + "x"
    expect shop("add", input: "{longest}\n") == "2:0\n"
    expect shop("add", input: longest[6..]) == "2:1\n"
    expect shop("append 2:1 proof") == ""
    pages = read_pages()

    too_long = failure(1, "a description can have at most 1000000 bytes")
    expect run_command("shop update 2:0 {longest}y") == too_long
    expect run_command("shop update 2:0", input: "{longest}y") == too_long
    expect run_command("shop add", input: "{longest}yy") == too_long
    expect run_command("shop append 2:1 y") == too_long
    expect read_pages() == pages
    expect shop("list") == "2:0\t{longest}\n2:1\t{longest[6..]}\\nproof\n"
  })
}

test "a history that outgrows its page by notes is listed whole" with scenarios {
  with_catalog(() => {
    var sales = ""
    for lot in 1..=140 {
      sales.add("{1849 + lot}: sold as lot {lot} for £{25 * lot}, or €{30 * lot}; ")
      sales.add("toned, with a rim nick\n")
    }

    expect shop("add '1804 dollar'") + shop("add ''") == "2:0\n2:1\n"
    expect shop("append 2:1 '1916-D dime'") + shop("append 2:0 -", input: sales) == ""
    expect run_command("shop append 2:0", input: "\n") == failure(1, "the note is empty")
    expect shop("append 2:0 'PR-62, ex Hale'") == ""
    history = "1804 dollar\n{sales}PR-62, ex Hale"
    expect shop("list") == "2:0\t{history.replace("\n", `\n`)}\n2:1\t1916-D dime\n"
  })
}

// ## Shrinking

// It's cut to `size` bytes with a full stop, and has a final newline as well.
fn sales_history(coin: Str, size: Size) -> Text {
  var history = "{coin}"
  for sale in 1..1000 {
    history.add("\nSale {sale}: lot {7 * sale}, toned, with a rim nick")
  }

  "{history.first_bytes(size - 1)}.\n"
}

test "a sold coin's pages are cut off, but only at the end" with scenarios {
  with_catalog(() => {
    expect shop("add", input: sales_history("1804 dollar", 20_000)) == "2:0\n"
    expect shop("add", input: sales_history("1916-D dime", 8170)) == "6:0\n"
    expect shop("update 2:0", input: sales_history("1804 dollar", 40_000)) == ""
    expect shop("shrink") == "0\n" and file_size() == 9 * 8192
    expect shop("delete 2:0") == ""
    expect shop("shrink") == "16384\n" and file_size() == 7 * 8192
    expect shop("layout") == """
      page 2: 8,181 bytes free
        2:0 deleted
      page 3: 8,186 bytes free
      page 4: 8,186 bytes free
      page 5: 8,186 bytes free
      page 6: 11 bytes free
        6:0 entry, 8,170 bytes

      """
  })
}

test "a shrink with nothing to cut, or with an argument, changes nothing" with scenarios {
  with_catalog(() => {
    expect shop("shrink") == "0\n" and file_size() == 8192
    expect shop("add ''") == "2:0\n"
    pages = read_pages()
    expect shop("shrink") == "0\n"
    outcome = run_command("shop shrink 2:0")
    expect outcome.exit_code == 2 and outcome.stdout == ""
    expect run_command("shpo shrink")
      == failure(1, "there's no catalog in that folder (init makes one)")
    expect read_pages() == pages
  })
}

test "a sold coin's identifier isn't given to another after a shrink" with scenarios {
  with_catalog(() => {
    expect shop("add", input: "a".repeat(8175)) == "2:0\n"
    expect shop("add", input: "h".repeat(17_000)) == "3:0\n"
    expect shop("delete 2:0") + shop("delete 3:0") == ""
    expect shop("shrink") == "24576\n"
    expect shop("add", input: "b".repeat(8175)) + shop("add dime") == "2:1\n3:1\n"
    expect run_command("shop read 3:0") == failure(1, "there's no entry 3:0")
  })
}

// ## Damaged pages of entries

fn passed_over(number: Size) -> Text { "coins: page {number} is damaged, so it's passed over\n" }

test "a damaged description is reported, and isn't shown" with scenarios {
  with_catalog(() => {
    expect shop("add", input: "x".repeat(5000)) == "2:0\n"
    damage_page(2)
    expect run_command("shop read 2:0") == failure(3, "page 2 is damaged")
    expect run_command("shop update 2:0 cent") == failure(3, "page 2 is damaged")
    expect run_command("shop append 2:0 worn") == failure(3, "page 2 is damaged")
    expect run_command("shop delete 2:0") == failure(3, "page 2 is damaged")
    expect run_command("shop layout") == failure(3, "page 2 is damaged")
  })
}

test "a new or moving record passes over a damaged page" with scenarios {
  with_damaged_pages([2], () => {
    damaged_bytes = page_bytes(2)
    expect run_command("shop add 'new coin'")
      == CommandResult { stdout: "3:1\n", stderr: passed_over(2) }

    // Once page 3 is nearly full, the new coin has to move in order to grow.
    expect run_command("shop add", input: "d".repeat(3000))
      == CommandResult { stdout: "3:2\n", stderr: passed_over(2) }
    expect run_command("shop update 3:1", input: "n".repeat(1000))
      == CommandResult { stderr: passed_over(2) }
    expect shop("read 3:1") == "n".repeat(1000) + "\n"

    for command in ["read 2:0", "update 2:0 cent", "delete 2:0"] {
      expect run_command("shop {command}") == failure(3, "page 2 is damaged")
    }

    listing = run_command("shop list")
    expect listing.exit_code == 3 and listing.stderr.contains("page 2 is damaged")
    expect page_bytes(2) == damaged_bytes
  })
}

test "new parts pass over a damaged page, and name it once" with scenarios {
  has_damaged_map = each(false, true)
  with_long_entry(() => {
    _ = shop("delete 2:0") + shop("update 2:1", input: "a".repeat(8175))
    damage_page(3)
    if has_damaged_map { damage_page(1) }
    damaged_bytes = page_bytes(3)

    warnings = if has_damaged_map { map_rebuilt + passed_over(3) } else { passed_over(3) }
    expect run_command("shop add", input: "n".repeat(20_000))
      == CommandResult { stdout: "4:0\n", stderr: warnings }
    expect shop("read 4:0") == "n".repeat(20_000) + "\n" and page_bytes(3) == damaged_bytes
  })
}

test "a new page is begun if only damaged ones have room" with scenarios {
  with_damaged_pages([2, 3, 4], () => {
    expect run_command("shop add 'new coin'")
      == CommandResult { stdout: "5:0\n", stderr: passed_over(2) + passed_over(3) + passed_over(4) }
  })
}

test "a listing goes on past a damaged page, and says what it left out" with scenarios {
  with_crowded_catalog(() => {
    damage_page(3)
    expect run_command("shop list") == CommandResult {
      exit_code: 3,
      stdout: "2:0\tcent\n2:2\t{"a".repeat(7000)}\n4:0\t{"c".repeat(5000)}\n",
      stderr: """
        coins: entry 2:1 is left out, as the record that it forwards to is damaged
        coins: page 3 is damaged, so any entries on it are left out
        coins: the listing is incomplete

        """,
    }
  })
}

test "a listing names every damaged page" with scenarios {
  with_crowded_catalog(() => {
    for number in 2..=4 { damage_page(number) }
    expect run_command("shop list") == CommandResult {
      exit_code: 3,
      stderr: """
        coins: page 2 is damaged, so any entries on it are left out
        coins: page 3 is damaged, so any entries on it are left out
        coins: page 4 is damaged, so any entries on it are left out
        coins: the listing is incomplete

        """,
    }
  })
}

test "a shrink stops at a damaged page of entries, and names it" with scenarios {
  number = each(2..=5)
  with_unused_pages(() => {
    if each(true, false) { damage_page(number) } else { forge_byte(u32(number), 1, 0xff) }
    damaged_bytes = page_bytes(number)
    listing = run_command("shop list")
    stderr = "coins: page {number} is damaged, so it isn't cut off\n"
    expect run_command("shop shrink") == CommandResult { stdout: "{(5 - number) * 8192}\n", stderr }
    expect run_command("shop shrink") == CommandResult { stdout: "0\n", stderr }
    expect file_size() == (number + 1) * 8192 and page_bytes(number) == damaged_bytes
    expect run_command("shop list") == listing
  })
}

test "a shrink doesn't hide that the end of the file has been lost" with scenarios {
  size = each(4 * 8192, 5 * 8192, 6 * 8192 - 1)
  with_unused_pages(() => {
    pages = read_pages()
    write_file("shop/pages", pages[..size])
    expect run_command("shop shrink")
      == CommandResult { stdout: "0\n", stderr: "coins: page 5 is damaged, so it isn't cut off\n" }
    expect read_pages() == copy pages[..size]
  })
}

test "a shrink keeps the parts of an entry whose index is damaged" with scenarios {
  with_catalog(() => {
    expect shop("add", input: "h".repeat(17_000)) == "2:0\n"
    damage_page(2)
    expect shop("shrink") == "0\n" and file_size() == 6 * 8192
  })
}

// ## Entries that have lost a record or a part

fn was_damaged(id: Str) -> Text {
  "coins: the old description of entry {id} is damaged, so some of its room may stay lost\n"
}

test "a broken pointer is damage, and not a missing entry" with scenarios {
  with_crowded_catalog(() => {
    forge_byte(3, 2, 0)  // The slot that 2:1 forwards to is now vacant.
    for command in ["read 2:1", "append 2:1 worn"] {
      expect run_command("shop {command}")
        == failure(3, "the forwarding pointer of entry 2:1 is damaged")
    }

    expect run_command(each("shop update 2:1 dime", "shop delete 2:1"))
      == CommandResult { stderr: was_damaged("2:1") }
    _ = shop("list")
  })
}

test "damage to any page of a long description stops the work that needs it" with scenarios {
  number = each(2..=5)
  with_long_entry(() => {
    damage_page(number)
    pages = read_pages()
    var commands: List<Text> = ["read 2:0", "append 2:0 worn"]
    if number == 2 { commands.extend(["update 2:0 cent", "delete 2:0"]) }
    for command in commands {
      expect run_command("shop {command}") == failure(3, "page {number} is damaged")
      expect read_pages() == pages
    }

    (a, b) = ("2:1\t{"a".repeat(8000)}\n", "5:1\t{"b".repeat(200)}\n")
    listing = run_command("shop list")
    expect listing.exit_code == 3 and listing.stderr.contains("page {number} is damaged")
    expect listing.stdout == match number {
      2 => b
      5 => a
      else => a + b
    }

    expect listing.stderr.contains("entry 2:0 is left out, as part of its description is damaged")
      == (number != 2)
  })
}

test "a part that's out of date isn't passed off as the whole history" with scenarios {
  with_long_entry(() => {
    stale = page_bytes(5)
    _ = shop("append 2:0 worn")
    put_back_page(5, stale)
    expect run_command("shop read 2:0")
      == failure(3, "part of the description of entry 2:0 is damaged")
  })
}

test "an entry with a damaged part can be replaced or deleted" with scenarios {
  (command, listed) = each(("update 2:0 '1804 dollar'", "2:0\t1804 dollar\n"), ("delete 2:0", ""))
  with_catalog(() => {
    expect shop("add", input: "h".repeat(30_000)) == "2:0\n"
    damage_page(4)
    damaged_bytes = page_bytes(4)
    expect run_command("shop {command}")
      == CommandResult { stderr: passed_over(4) + was_damaged("2:0") }
    expect run_command("shop list").stdout == listed and page_bytes(4) == damaged_bytes

    // With the damage undone, the layout shows that the parts on both sides of it were freed.
    damage_page(4)
    expect shop("layout").ends_with("""
      page 3: 8,186 bytes free
      page 4: 0 bytes free
        4:0 part 2 of 2:0, 8,173 bytes
      page 5: 8,186 bytes free
      page 6: 8,186 bytes free

      """)
  })
}

test "a lost record's replacement goes home, or else to the first sound page with room"
    with scenarios {
  (size, slot) =
    each((100, "entry, 100 bytes"), (2000, "forwards to 4:1"), (8000, "forwards to 5:0"))
  with_crowded_catalog(() => {
    damage_page(3)
    expect run_command("shop update 2:1", input: "n".repeat(size))
      == CommandResult { stderr: passed_over(3) + was_damaged("2:1") }
    expect shop("read 2:1") == "n".repeat(size) + "\n"
    damage_page(3)
    expect shop("layout").contains("  2:1 {slot}\n")
  })
}

// ## A damaged map

const map_rebuilt = "coins: page 1 is damaged, so this map of free space is being rebuilt\n"

test "a damaged map hides no entry, and a change does just what it would have" with scenarios {
  (command, stdout) =
    each(("add 'new coin'", "2:1\n"), ("update 4:0 short", ""), ("delete 4:0", ""))
  with_damaged_pages([], () => {
    sound = read_pages()
    listing = shop("list")
    expect shop(command) == stdout
    expected = [1, 2, 3, 4].map(number => page_bytes(number))

    write_file("shop/pages", sound)
    damage_page(1, at: 100)
    expect shop("read 2:0") == "a".repeat(5000) + "\n" and shop("list") == listing
    expect run_command("shop {command}") == CommandResult { stdout, stderr: map_rebuilt }
    expect [1, 2, 3, 4].map(number => page_bytes(number)) == expected
  })
}

test "a map is rebuilt without a page of entries that's damaged too" with scenarios {
  with_damaged_pages([1, 2], () => {
    damaged_bytes = page_bytes(2)
    expect run_command("shop add 'new coin'")
      == CommandResult { stdout: "3:1\n", stderr: map_rebuilt + passed_over(2) }
    expect shop("add dime") == "3:2\n" and page_bytes(2) == damaged_bytes
  })
}

test "a change that's refused doesn't write the map" with scenarios {
  with_damaged_pages([1], () => {
    pages = read_pages()
    for command in ["update 4:1 dime", "delete 4:1"] {
      outcome = run_command("shop {command}")
      expect outcome.exit_code == 1 and outcome.stderr.ends_with("there's no entry 4:1\n")
      expect read_pages() == pages
    }
  })
}

test "a shrink has no need of the map, and the file then grows again" with scenarios {
  has_damaged_map = each(false, true)
  with_unused_pages(() => {
    if has_damaged_map { damage_page(1) }
    expect shop("shrink") == "24576\n"
    expect run_command("shop add", input: "n".repeat(9000))
      == CommandResult { stdout: "2:1\n", stderr: if has_damaged_map { map_rebuilt } else { "" } }
    expect file_size() == 5 * 8192 and shop("list") == "2:0\tcent\n2:1\t{"n".repeat(9000)}\n"
  })
}

// ## A damaged header

test "a damaged header stops every command, but hides no entry" with scenarios {
  with_catalog(() => {
    expect shop("add cent") == "2:0\n"
    forge_byte(0, "coin catalog, format 1\n".size, 0)  // It counts no pages, not even itself.
    expect_every_command_to_give(failure(3, "page 0 is damaged"), listed: "2:0\tcent\n")
    damage_page(0)
    expect_every_command_to_give(failure(3, "page 0 is damaged"), listed: "2:0\tcent\n")
  })
}

test "a file that's too short to have a header is damaged" with scenarios {
  with_catalog(() => {
    write_file("shop/pages", "not a catalog\n")
    expect_every_command_to_give(failure(3, "page 0 is damaged"))
  })
}

test "with a damaged header, a listing has what it can from every whole page" with scenarios {
  with_damaged_pages([0], () => {
    (a, b, c) =
      ("2:0\t{"a".repeat(5000)}\n", "3:0\t{"b".repeat(5000)}\n", "4:0\t{"c".repeat(5000)}\n")
    stopped = failure(3, "page 0 is damaged")
    expect_every_command_to_give(stopped, listed: a + b + c)

    damage_page(3)
    expect run_command("shop list") == CommandResult {
      exit_code: 3,
      stdout: a + c,
      stderr: "coins: page 3 is damaged, so any entries on it are left out\n" + stopped.stderr,
    }

    pages = read_pages()
    for (size, listed) in [(4 * 8192 - 1, a), (3 * 8192, a), (8192, ""), (100, ""), (0, "")] {
      write_file("shop/pages", pages[..size])
      expect_every_command_to_give(stopped, listed)
    }
  })
}

test "with a damaged header, a long description is listed whole or not at all" with scenarios {
  with_long_entry(() => {
    listing = shop("list")
    damage_page(0)
    expect_every_command_to_give(failure(3, "page 0 is damaged"), listed: listing)

    pages = read_pages()
    write_file("shop/pages", pages[..5 * 8192])
    outcome = run_command("shop list")
    expect outcome.exit_code == 3 and outcome.stdout == "2:1\t{"a".repeat(8000)}\n"
    expect outcome.stderr.contains("entry 2:0 is left out")
  })
}

test "an old header that leaves out an entry's page is damaged" with scenarios {
  with_catalog(() => {
    full = "x".repeat(8175)
    expect shop("add {full}") == "2:0\n"
    header = page_bytes(0)
    expect shop("add dime") == "3:0\n"
    put_back_page(0, header)
    pages = read_pages()

    stopped = failure(3, "page 0 is damaged")
    expect run_command("shop list")
      == CommandResult { ..stopped, stdout: "2:0\t{full}\n3:0\tdime\n" }
    for command in [
      "layout", "shrink", "add nickel", "update 2:0 cent", "append 2:0 worn", "delete 2:0",
      "delete 3:0", "read 3:0",
    ] {
      expect run_command("shop {command}") == stopped
      expect read_pages() == pages and read_file_bytes("shop/journal") is none
    }

    expect shop("read 2:0") == "{full}\n"
  })
}

test "a later format stops every command" with scenarios {
  with_catalog(() => {
    expect shop("add cent") == "2:0\n"
    forge_byte(0, "coin catalog, format ".size, '2')
    expect_every_command_to_give(
      failure(3, "that folder's file of pages isn't a catalog that this version can read")
    )
  })
}

// ## A damaged or stray journal

test "a damaged journal stops every command but list" with scenarios {
  journal = each(
    "",                      // no checksum
    "not a journal",         // a wrong one
    "\u{0}\u{0}\u{0}\u{0}",  // the right one, of nothing
  )
  with_catalog(() => {
    expect shop("add cent") == "2:0\n"
    write_file("shop/journal", journal)
    expect_every_command_to_give(failure(3, "the journal is damaged"), listed: "2:0\tcent\n")
  })
}

test "a damaged journal doesn't hide the entries from a listing" with scenarios {
  with_catalog(() => {
    (a, b) = ("a".repeat(8100), "b".repeat(8000))
    expect shop("add {a}") + shop("add dime") + shop("add {b}") == "2:0\n2:1\n3:0\n"
    interrupt("update 2:1 {"n".repeat(500)}")
    var journal = read_file_bytes("shop/journal") else panic("the update left one")
    journal[100] ^= 1
    write_file("shop/journal", journal)
    stopped = failure(3, "the journal is damaged")
    expect_every_command_to_give(stopped, listed: "2:0\t{a}\n2:1\tdime\n3:0\t{b}\n")

    // The update may have torn a page, too.
    damage_page(2)
    expect run_command("shop list") == CommandResult {
      exit_code: 3,
      stdout: "3:0\t{b}\n",
      stderr: "coins: page 2 is damaged, so any entries on it are left out\n"
        + "coins: the listing is incomplete\n"
        + stopped.stderr,
    }

    expect outcomes_of_failed_calls("shop list").all(outcome => outcome.exit_code == 4)
  })
}

test "a listing goes on even if the journal and the header are both damaged" with scenarios {
  with_damaged_pages([0], () => {
    listing = run_command("shop list")
    write_file("shop/journal", "not a journal")
    stopped = failure(3, "the journal is damaged")
    expect_every_command_to_give(stopped, listed: listing.stdout, named: listing.stderr)
  })
}

test "not even a listing uses a journal beside a file that has lost its header" with scenarios {
  with_crowded_catalog(() => {
    interrupt("update 2:0 penny")
    write_file("shop/pages", page_bytes(0)[..100])
    expect_every_command_to_give(failure(3, "page 0 is damaged"))
  })
}

test "a leftover journal isn't rolled back into a backup that's copied in" with scenarios {
  with_crowded_catalog(() => {
    backup = read_pages()
    listing = shop("list")
    _ = shop("delete 2:1")
    interrupt("update 2:0 penny")

    write_file("shop/pages", backup)
    expect_every_command_to_give(
      failure(
        3,
        "the journal is from another copy of the catalog (after restoring a backup, delete the journal)",
      )
    )

    main_host().edit_disk(disk => { _ = disk.files.swap_remove("shop/journal") })
    expect shop("list") == listing
  })
}

// ## Failed reads and writes

fn unread(number: Size) -> Text {
  "page {number} couldn't be read: {io.Error { path: "shop/pages", reason: :other }}\n"
}

test "a failed read of the disk is reported as that, and not as damage" with scenarios {
  command = each("shop list", "shop read 2:1", "shop layout")
  with_crowded_catalog(() => {
    outcomes = outcomes_of_failed_calls(command)
    expect outcomes.size >= 3
    for outcome in outcomes {
      expect outcome.exit_code == 4 and not outcome.stderr.contains("damaged")
      if command != "shop list" or not outcome.stderr.contains("couldn't be read") {
        expect outcome.stdout == ""
      }
    }
  })
}

test "a listing goes on past a page that can't be read, and exits with 4" with scenarios {
  with_catalog(() => {
    text = "x".repeat(8000)
    expect shop("add {text}") + shop("add {text}") + shop("add {text}") == "2:0\n3:0\n4:0\n"
    (a, b, c) = ("2:0\t{text}\n", "3:0\t{text}\n", "4:0\t{text}\n")
    outcomes = outcomes_of_failed_calls("shop list")
    for (number, stdout) in [(0, a + b + c), (2, b + c), (3, a + c), (4, a + b)] {
      expect outcomes.has(CommandResult { exit_code: 4, stdout, stderr: "coins: {unread(number)}" })
    }

    damage_page(0)
    damage_page(4)
    expect outcomes_of_failed_calls("shop list").has(CommandResult {
      exit_code: 4,
      stdout: a,
      stderr: "coins: {unread(3)}"
        + "coins: page 4 is damaged, so any entries on it are left out\n"
        + "coins: page 0 is damaged\n",
    })
  })
}

// A listing reads the pages that an old header leaves out twice, the first time to find that out.
test "a page whose first read fails is named once, though the next finds damage" with scenarios {
  with_catalog(() => {
    (header, text) = (page_bytes(0), "x".repeat(8000))
    expect shop("add {text}") + shop("add {text}") == "2:0\n3:0\n"
    put_back_page(0, header)
    damage_page(3)
    expect outcomes_of_failed_calls("shop list").has(CommandResult {
      exit_code: 4,
      stdout: "2:0\t{text}\n",
      stderr: "coins: {unread(3)}coins: page 0 is damaged\n",
    })
  })
}

test "a listing names an entry whose moved record can't be read, and its page" with scenarios {
  with_crowded_catalog(() => {
    expect outcomes_of_failed_calls("shop list").has(CommandResult {
      exit_code: 4,
      stdout: shop("list").replace("2:1\t{"d".repeat(2000)}\n", ""),
      stderr: "coins: entry 2:1 is left out, as {unread(3)}",
    })
  })
}

test "a failed write exits with 4, and says so if the entry may have changed" with scenarios {
  changes_that_pass = each(0..=14)
  with_crowded_catalog(() => {
    before = shop("list")
    main_host().edit_disk(disk => { disk.failing_changes = [changes_that_pass] })
    outcome = run_command("shop update 2:1", input: "n".repeat(3000))
    has_failed = main_host().edit_disk(disk => replace(edit disk.failing_changes, []).is_empty())
    if changes_that_pass == 14 { expect not has_failed }  // So no change was left out.

    is_stopped = has_failed and changes_that_pass != journal_chmod
    expect outcome.exit_code == if is_stopped { 4 } else { 0 }
    after = before.replace("d".repeat(2000), "n".repeat(3000))
    if outcome.stderr.starts_with("coins: the change may or may not have been saved") {
      expect shop("list") == before or shop("list") == after
    } else {
      expect shop("list") == if is_stopped { before } else { after }
    }
  })
}

test "a shrink that the disk fails prints nothing, and the next one finishes" with scenarios {
  calls_that_pass = each(0..=70)
  with_unused_pages(() => {
    main_host().edit_disk(disk => { disk.failing_calls = [calls_that_pass] })
    outcome = run_command("shop shrink")
    has_failed = main_host().edit_disk(disk => replace(edit disk.failing_calls, []).is_empty())
    if calls_that_pass == 70 { expect not has_failed }  // So no call was left out.

    if outcome.exit_code == 0 {
      expect outcome.stdout == "24576\n" and file_size() == 3 * 8192
    } else {
      expect has_failed and outcome.exit_code == 4 and outcome.stdout == ""
    }

    expect not outcome.stderr.contains("damaged") and shop("list") == "2:0\tcent\n"
    excess = file_size() - 3 * 8192
    expect shop("shrink") == "{excess}\n" and file_size() == 3 * 8192
  })
}

test "a catalog that can't be opened isn't taken for a missing or a damaged one" with scenarios {
  path = each("shop/pages", "shop/journal")
  with_catalog(() => {
    expect shop("add cent") == "2:0\n"
    main_host().edit_disk(disk => { disk.denied = [path] })
    for command in ["shop list", "shop read 2:0", "shop add dime"] {
      outcome = run_command(command)
      expect outcome.exit_code == 4 and outcome.stdout == "" and outcome.stderr.contains(path)
    }
  })
}

// ## Kills and power cuts

// Each way that a command can change that catalog.
table Change             | command: Str | size: Size {
  add_to_old_page        | "add"        | 100
  add_to_new_page        | "add"        | 8000
  grow_at_home           | "update 2:0" | 500
  move_to_old_page       | "update 2:0" | 3000
  move_to_new_page       | "update 2:0" | 8000
  grow_while_away        | "update 2:1" | 2100
  move_again_to_old_page | "update 2:1" | 3000
  move_again_to_new_page | "update 2:1" | 8000
  append_and_move        | "append 2:1" | 1000
  delete_at_home         | "delete 2:0" | 0
  delete_while_away      | "delete 2:1" | 0
}

fn Change.input(self) -> Text { "n".repeat(@size) }

test "after a kill, a power cut or a disk error, a change is whole or absent" with scenarios {
  set_time_limit(300s)
  change = each(Change.all)
  with_crowded_catalog(() => {
    check_all_or_nothing("shop {change.command}", input: change.input(), reads: ["shop list"])
  })
}

test "an interrupted move back home leaves the old description or the new" with scenarios {
  with_crowded_catalog(() => {
    _ = shop("delete 2:2")
    check_all_or_nothing("shop update 2:1", input: "n".repeat(6000), reads: ["shop list"])
  })
}

// Each way that a command can make, change or free parts.
table LongChange  | command: Str | size: Size {
  add             | "add"        | 9000
  grow_into_parts | "append 2:1" | 500
  grow_last_part  | "append 2:0" | 100
  add_part        | "append 2:0" | 9000
  replace         | "update 2:0" | 26_000
  shorten         | "update 2:0" | 3000
  delete          | "delete 2:0" | 0
}

// The layout shows that no room is lost either.
test "after a kill, a power cut or a disk error, a change to parts is whole or absent"
    with scenarios {
  set_time_limit(300s)
  change = each(LongChange.all)
  with_long_entry(() => {
    check_all_or_nothing("shop {change.command}", input: "n".repeat(change.size), reads: [
      "shop list", "shop layout",
    ])
  })
}

test "a change that works around damage is whole or absent too" with scenarios {
  set_time_limit(300s)
  change = each(Change.add_to_old_page, :move_again_to_old_page, :delete_while_away)
  with_crowded_catalog(() => {
    damage_page(1)
    damage_page(4)
    check_all_or_nothing("shop {change.command}", input: change.input(), reads: ["shop list"])
  })
}

test "replacing or deleting a damaged entry is whole or absent, and spares the damaged page"
    with scenarios {
  set_time_limit(300s)
  (command, id) = (each("update", "delete"), each("2:0", "2:1"))
  with_long_entry(() => {
    // Page 4 has a part of 2:0, and page 6 the moved record of 2:1.
    _ = shop("update 2:1", input: "a".repeat(8175))
    for number in [4, 6] { damage_page(number) }
    expect run_command("shop read 2:1") == failure(3, "page 6 is damaged")
    damaged_bytes = (page_bytes(4), page_bytes(6))
    check_all_or_nothing("shop {command} {id}", input: "n".repeat(9000), reads: [
      "shop list",
      "shop read {id}",
    ])
    expect (page_bytes(4), page_bytes(6)) == damaged_bytes
  })
}

test "after a kill, a power cut or a disk error, a shrink is whole or absent" with scenarios {
  set_time_limit(300s)
  with_unused_pages(() => {
    if each(false, true) { interrupt("update 2:0 {"n".repeat(40_000)}") }
    check_all_or_nothing("shop shrink", reads: ["shop list", "shop layout"])
  })
}

test "an interrupted init leaves an empty catalog or none" with scenarios {
  scenarios.run(main, autostart: false, () => check_all_or_nothing("shop init", reads: [
    "shop list",
  ]))
}

// ## Commands at the same time

test "a command beside a move acts as if one ran after the other" with scenarios {
  set_time_limit(120s)
  other = each(
    "shop add",
    "shop update 2:0",
    "shop update 2:1",
    "shop append 2:1",
    "shop delete 2:1",
    "shop read 2:1",
    "shop list",
  )
  (first, second) = each(("shop update 2:1", other), (other, "shop update 2:1"))
  with_crowded_catalog(() => {
    check_concurrent(
      first,
      second,
      reads: ["shop list"],
      first_input: "1".repeat(3000),
      second_input: "2".repeat(3000),
    )
  })
}

test "a command beside a long append acts as if one ran after the other" with scenarios {
  set_time_limit(120s)
  other = each("shop append 2:0", "shop append 2:1", "shop delete 2:0", "shop read 2:0")
  (first, second) = each(("shop append 2:0", other), (other, "shop append 2:0"))
  with_long_entry(() => {
    check_concurrent(
      first,
      second,
      reads: ["shop list"],
      first_input: "1".repeat(9000),
      second_input: "2".repeat(9000),
    )
  })
}

test "a command beside a shrink acts as if one ran after the other" with scenarios {
  set_time_limit(120s)
  other = each("shop shrink", "shop add", "shop append 2:0", "shop list", "shop layout")
  (first, second) = each(("shop shrink", other), (other, "shop shrink"))
  with_unused_pages(() => {
    check_concurrent(
      first,
      second,
      reads: ["shop list", "shop layout"],
      first_input: "1".repeat(9000),
      second_input: "2".repeat(9000),
    )
  })
}

test "entries that are added at the same time get their own identifiers" with scenarios {
  with_catalog(() => {
    ids = simulate(only: [], () => tasks.map_index(3, i => shop("add coin{i}")))
    for i, id in ids { expect shop("read {id.trim()}") == "coin{i}\n" }
  })
}

test "notes that are appended at the same time are all kept, once each" with scenarios {
  with_catalog(() => {
    expect shop("add cent") == "2:0\n"
    _ = simulate(only: [], () => tasks.map_index(3, i => shop("append 2:0 note{i}")))
    lines = shop("read 2:0").lines().map(line => "{line}")
    expect lines[0] == "cent" and lines[1..].sorted() == ["note0", "note1", "note2"]
  })
}

test "of several adds that find the map damaged at the same time, one rebuilds it" with scenarios {
  with_damaged_pages([1, 2], () => {
    adds = simulate(only: [], () => tasks.map_index(3, i => run_command("shop add coin{i}")))
    expect adds.map(add => add.stdout).sorted() == ["3:1\n", "3:2\n", "3:3\n"]
    expect adds.map(add => add.stderr).join("") == map_rebuilt + passed_over(2)
    for i, add in adds { expect shop("read {add.stdout.trim()}") == "coin{i}\n" }
  })
}
