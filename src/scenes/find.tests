// What `find` prints.
import file_details
import system { FileTime }
import unix { FakeProcess, Process }
import server/scenarios { main_host, run_command, wait, write_file }
import ./pausing { interleave }
import ./scene {
  ann, art_homework, bo, expect_refusal, found_rows, give, inside_here, on_disk, throw_away,
  with_basket,
}

fn found(arguments: Str) -> List<Text> {
  result = run_command("find {arguments}")
  expect result.exit_code == 0 and result.stderr == ""
  found_rows(result)
}

fn expect_nothing(arguments: Str) {
  result = run_command("find {arguments}")
  expect result.stdout == "" and result.exit_code == 1
  expect result.stderr == "wastebasket: nothing in the basket matches\n"
}

test "an item's row is its row in the list, and then when it was modified" with scenarios {
  with_basket([("essay", "draft")], () => {
    written = FileTime.from_seconds(1_000_000_000, 250_000_000)
    on_disk(() => file_details.set_times("essay", written, written))
    _ = throw_away("essay -s pc1")
    listed = run_command("TZ=JST-9 list").stdout.trim()
    expect run_command("TZ=JST-9 find").stdout == "{listed}\t2001-09-09T10:46:40.250+09:00\n"
  })
}

test "a name matches if it contains the text in any case, and there are no wildcards"
    with scenarios {
  with_basket([("hw/Mon Été", ""), ("hw/Straße", ""), ("hw/a*b", ""), ("hw/ΟΔΟΣ", "")], () => {
    _ = throw_away("'hw/Mon Été' hw/Straße 'hw/a*b' hw/ΟΔΟΣ")
    expect found(each("été", "ÉTÉ", "'n é'", "' '")) == ["kept /here/hw/Mon Été"]
    expect found("STRASSE") == ["kept /here/hw/Straße"]
    expect found("οδος") == ["kept /here/hw/ΟΔΟΣ"]
    expect found("'*'") == ["kept /here/hw/a*b"]
    expect found("").size == 4 and found("''").size == 4
    for text in ["ete", "hw", "hw/a", "'a?b'", "item"] { expect_nothing(text) }
  })
}

test "items come in the list's order, and can be narrowed by path and session" with scenarios {
  with_basket([("bo/essay", ""), ("ann/essay", ""), ("anna/essay", "")], () => {
    _ = throw_away("bo/essay ann/essay -s pc1")
    _ = throw_away("anna/essay")
    expect found("essay")
      == ["kept /here/bo/essay", "kept /here/ann/essay", "kept /here/anna/essay"]
    expect found("--session pc1") == ["kept /here/bo/essay", "kept /here/ann/essay"]
    on_disk(() => file_details.make_symlink("ann", "docs"))
    expect found("--under {each("ann", "ann/essay", "docs/")}") == ["kept /here/ann/essay"]
    expect_nothing("--under docs")
    expect_nothing("--under anna --session pc1")
  })
}

test "the history has restored and purged items, by their own names only" with scenarios {
  with_basket([("home/essay", "1"), ("homework", "2")], () => {
    _ = throw_away("home homework --grace 0s")
    wait(1s)
    for command in ["restore homework", "purge --all"] {
      expect run_command(command).exit_code == 0
    }

    listed = run_command("list --history").stdout
    expect run_command("find home --history").stdout == listed.replace("\n", "\t-\n")
    expect found("home --history") == ["purged /here/home/", "restored /here/homework"]
    for arguments in ["home", "essay --history", "--under home/essay --history"] {
      expect_nothing(arguments)
    }
  })
}

test "find names a damaged record, and goes on" with scenarios {
  with_basket([("a", "1"), ("b", "2")], () => {
    id = throw_away("a b")
    write_file("/basket/items/{id}/record.json", "")
    expect_refusal("find", "can't read item {id}")
    expect found_rows(run_command("find")) == ["kept /here/b"]
  })
}

const home: [(Str, [u8])] = [
  ("home/school/Essay.odt", "draft\n"),
  ("home/school/sums", "sums\n"),
  ("home/bank.pdf", "private\n"),
]

test "a file is found at any depth, by its own name and its former path" with scenarios {
  with_basket(home, () => {
    id = throw_away("home --session pc3")
    [row] = run_command("find ESSAY --under home/school").stdout.lines() else panic("not one row")
    expect row.starts_with("{id}\tkept until ")
    expect row.contains("\t512 B\tpc3\t/here/home/school/Essay.odt\t")
    expect found("school") == ["kept /here/home/school/"]
    expect found("--under home/school/sums") == ["kept /here/home/school/sums"]
    for arguments in [
      "essay --session pc4",
      "bank --under home/school",
      "home --under home/school",
      "--under home/sch",
      "--under home/bank.pdf/page",
    ] {
      expect_nothing(arguments)
    }
  })
}

test "an item's rows are in the order of their paths' bytes" with scenarios {
  with_basket([("t/a/z", ""), ("t/a.txt", ""), ("t/B", ""), ("t/é", ""), ("t/a0", "")], () => {
    for name in [[u8(0x80)], [u8('\n')]] { write_file("t/{system.decode_file_name(name)}x", "") }
    _ = throw_away("t")
    expect found("").map(row => Text(row.trim_prefix("kept /here/t/")))
      == ["", "\u{fffd}x", "B", "a/", "a.txt", "a/z", "a0", "\u{fffd}x", "é"]
  })
}

// Returns the size and the path from each row.
fn sizes(command: Str) -> List<Text> {
  run_command(command).stdout.lines().map(line => {
    columns = line.split('\t').list()
    "{columns[3]} {columns[5]}"
  })
}

test "a thing inside a folder has the size that it would have if it were thrown away alone"
    with scenarios {
  with_basket([], () => {
    for (path, kib) in [("x1/x2/a", 1), ("x1/x2/b/x3", 2), ("x1/y/c", 4), ("x4", 8), ("z/d", 16)] {
      write_file("top/{path}", "x".repeat(kib << 10))
    }

    _ = throw_away("top")
    inside = sizes("find x")
    expect run_command("restore top").exit_code == 0
    for path in ["x1", "x1/x2", "x1/x2/b/x3", "x4"] {
      expect run_command("restore-item {throw_away("top/{path}")}").exit_code == 0
    }

    expect inside == sizes("list --history")[1..]
  })
}

test "find follows no link inside an item, nor an item that's a link" with scenarios {
  with_basket([("home/a", ""), ("elsewhere/secret", "")], () => {
    on_disk(() => {
      for link in ["home/out", "way-out"] {
        file_details.make_symlink("/here/elsewhere", inside_here(link))
      }
    })

    _ = throw_away("home way-out")
    for under in [".", "home/out", "home/out/secret", "way-out/secret"] {
      expect_nothing("secret --under {under}")
    }

    expect found("out") == ["kept /here/home/out", "kept /here/way-out"]
  })
}

test "find names a folder that it can't read or that's another disk, and goes on" with scenarios {
  with_basket([("home/a/essay", ""), ("home/b/essay", ""), ("home/c/essay", "")], () => {
    closed = "/basket/items/{throw_away("home")}/item/b"
    if each(true, false) {
      on_disk(() => file_details.chmod(system.any_path(closed), each(0, 0o100)))
    } else {
      main_host().edit_disk(disk => disk.mount(closed))
      write_file("{closed}/essay", "")
    }

    expect found_rows(run_command("find essay"))
      == ["kept /here/home/a/essay", "kept /here/home/c/essay"]
    for under in [".", "home/b", "home/b/essay"] {
      expect_refusal("find essay --under {under}", "can't read /here/home/b in item")
    }

    expect found("essay --under home/c") == ["kept /here/home/c/essay"]
  })
}

test "a patron only finds what's in their own items" with scenarios, Process = FakeProcess.new() {
  with_basket([("ann/essay", ""), ("bo/essay", "")], () => {
    give("/basket/items/{throw_away("ann")}", ann)
    give("/basket/items/{throw_away("bo")}", bo)
    expect found("essay") == ["kept /here/ann/essay", "kept /here/bo/essay"]
    Process.own_user = bo
    expect found("--history") == ["kept /here/bo/", "kept /here/bo/essay"]
  })
}

test "an item that leaves during a find has all of its rows or none, and is no error"
    with scenarios {
  with_basket(art_homework, () => {
    write_file("notes", "")
    _ = throw_away("hw --grace 0s")
    _ = throw_away("notes")
    wait(1s)
    (command, status) = each(("purge --all", "purged"), ("restore hw", "restored"))
    (find, other) = interleave(130, "find --history", command)
    expect find.exit_code == 0 and find.stderr == "" and other.exit_code == 0
    everything = ["hw/", "hw/art/", "hw/art/cat", "hw/art/dog", "hw/essay", "notes"]
    expect found_rows(find) == everything.map(path => "kept /here/{path}")
      or found_rows(find) == ["{status} /here/hw/", "kept /here/notes"]
  })
}
