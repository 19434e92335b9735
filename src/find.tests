// What `find` prints.
import file_details
import system { FileTime }
import server/scenarios { run_command, wait, write_file }
import ./scene { expect_refusal, found_rows, on_disk, throw_away, with_basket }

fn found(arguments: Str) -> List<Text> {
  result = run_command("find {arguments}")
  expect result.exit_code == 0 and result.stderr == ""
  found_rows(result)
}

fn expect_nothing(arguments: Str) {
  result = run_command("find {arguments}")
  expect result.stdout == "" and result.exit_code == 1
  expect result.stderr == "wastebasket: nothing in the basket matches\n"
}

test "an item's row is its row in the list, and then when it was modified" with scenarios {
  with_basket([("essay", "draft")], () => {
    written = FileTime.from_seconds(1_000_000_000, 250_000_000)
    on_disk(() => file_details.set_times("essay", written, written))
    _ = throw_away("essay -s pc1")
    listed = run_command("TZ=JST-9 list").stdout.trim()
    expect run_command("TZ=JST-9 find").stdout == "{listed}\t2001-09-09T10:46:40.250+09:00\n"
  })
}

test "a name matches if it contains the text in any case, and there are no wildcards"
    with scenarios {
  with_basket([("hw/Mon Été", ""), ("hw/Straße", ""), ("hw/a*b", ""), ("hw/ΟΔΟΣ", "")], () => {
    _ = throw_away("'hw/Mon Été' hw/Straße 'hw/a*b' hw/ΟΔΟΣ")
    expect found(each("été", "ÉTÉ", "'n é'", "' '")) == ["kept /here/hw/Mon Été"]
    expect found("STRASSE") == ["kept /here/hw/Straße"]
    expect found("οδος") == ["kept /here/hw/ΟΔΟΣ"]
    expect found("'*'") == ["kept /here/hw/a*b"]
    expect found("").size == 4 and found("''").size == 4
    for text in ["ete", "hw", "hw/a", "'a?b'", "item"] { expect_nothing(text) }
  })
}

test "items come in the list's order, and can be narrowed by path and session" with scenarios {
  with_basket([("bo/essay", ""), ("ann/essay", ""), ("anna/essay", "")], () => {
    _ = throw_away("bo/essay ann/essay -s pc1")
    _ = throw_away("anna/essay")
    expect found("essay")
      == ["kept /here/bo/essay", "kept /here/ann/essay", "kept /here/anna/essay"]
    expect found("--session pc1") == ["kept /here/bo/essay", "kept /here/ann/essay"]
    on_disk(() => file_details.make_symlink("ann", "docs"))
    expect found("--under {each("ann", "ann/essay", "docs/")}") == ["kept /here/ann/essay"]
    expect_nothing("--under docs")
    expect_nothing("--under anna --session pc1")
  })
}

test "the history has restored and purged items, by their own names only" with scenarios {
  with_basket([("home/essay", "1"), ("homework", "2")], () => {
    _ = throw_away("home homework --grace 0s")
    wait(1s)
    for command in ["restore homework", "purge --all"] {
      expect run_command(command).exit_code == 0
    }

    listed = run_command("list --history").stdout
    expect run_command("find home --history").stdout == listed.replace("\n", "\t-\n")
    expect found("home --history") == ["purged /here/home/", "restored /here/homework"]
    for arguments in ["home", "essay --history", "--under home/essay --history"] {
      expect_nothing(arguments)
    }
  })
}

test "find names a damaged record, and goes on" with scenarios {
  with_basket([("a", "1"), ("b", "2")], () => {
    id = throw_away("a b")
    write_file("/basket/items/{id}/record.json", "")
    expect_refusal("find", "can't read item {id}")
    expect found_rows(run_command("find")) == ["kept /here/b"]
  })
}
