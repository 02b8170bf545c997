// What `sync` prints and exits with. The other tests that run the real main are in commands/.
import server/scenarios { CommandResult, read_file, remove_file, run_command, write_file }
import ./commands/scene { bridge, change, hold, output_of, review_list, sheet, text_of, with_ship }

test "sync carries edits both ways, and logs them" with scenarios {
  with_ship(() => {
    change(sheet, "bridge", "mast")
    change(hold, "10.0.0.3", "10.0.0.4")
    expect run_command("sync ship") == CommandResult {
      stdout: "Nothing to review.\n",
      stderr: """
        table: changed pump: address 10.0.0.3 -> 10.0.0.4
        decks: changed radar: deck bridge -> mast

        """,
    }

    expect text_of(sheet).contains("pump,10.0.0.4,hold,Desmi") and text_of(bridge) == "# Bridge\n"
    expect text_of("ship/decks/mast.hosts") == "10.0.0.1 radar # May\n"
    expect run_command("sync ship") == CommandResult { stdout: "Nothing to review.\n" }
  })
}

test "a clash is on the review list, and exits with 1, until the sides agree" with scenarios {
  with_ship(() => {
    change(sheet, "10.0.0.1", "10.0.0.8")
    change(bridge, "10.0.0.1", "10.0.0.9")
    result = run_command("sync ship")
    expect result.exit_code == 1 and result.stdout.contains("Clash: both sides changed radar's")
    expect text_of(review_list) == result.stdout

    change(sheet, "10.0.0.8", "10.0.0.9")
    expect run_command("sync ship").exit_code == 0
      and text_of(review_list) == "Nothing to review.\n"
  })
}

test "a file that can't be used stops all updates, and the review list says so" with scenarios {
  with_ship(() => {
    path = each("equipment.csv", "decks/bridge.hosts", ".twoshapes/state.json")
    write_file("ship/{path}", "\u{0}\u{0}")
    change(hold, "10.0.0.3", "10.0.0.4")
    result = run_command("sync ship")
    expect result.exit_code == 2 and result.stderr == ""
    expect text_of(review_list).contains("Can't use {path}\n")
  })
}

test "a missing table removes nothing" with scenarios {
  with_ship(() => {
    remove_file(sheet)
    expect run_command("sync ship").exit_code == 2
    expect text_of(bridge) == "# Bridge\n10.0.0.1 radar # May\n" and read_file(sheet) is none
  })
}

test "the wrong folder is left alone" with scenarios {
  with_ship(() => {
    expect run_command("sync ship/decks") == CommandResult {
      exit_code: 2,
      stderr: "twoshapes: \"ship/decks/equipment.csv\": no such file or folder\n",
    }

    expect read_file("ship/decks/review.txt") is none
  })
}

test "the first list already has the name that both sides chose, and its lasting order"
    with scenarios {
  with_ship(() => {
    change(sheet, "radar,10.0.0.1,bridge", "antenna,10.0.0.1,mast")
    change(sheet, "10.0.0.3", "10.0.0.8")
    write_file(bridge, "# Bridge\n")
    write_file(hold, "10.0.0.9 pump\n10.0.0.1 antenna\n")
    first = output_of("sync ship", 1)
    expect first.starts_with("2 things to review.\n\nClash: both sides changed antenna's deck")
    expect output_of("sync ship", 1) == first and text_of(review_list) == first
  })
}
