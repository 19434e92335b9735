// What `copy` makes and prints, and what it refuses.
import file_details
import io
import system { FileTime }
import server/scenarios { read_file, run_command, write_file }
import ./scene {
  entry_names, expect_refusal, found_rows, give, metadata, on_disk, throw_away, tree, with_basket,
}

const home: [(Str, [u8])] = [
  ("home/school/Essay.odt", "draft\n"),
  ("home/school/sums", "sums\n"),
  ("home/bank.pdf", "private\n"),
]

fn expect_copy(arguments: Str) {
  result = run_command("copy {arguments}")
  expect result.stderr == "" and result.exit_code == 0
}

// Runs a copy that has to be refused with a message that says `why`, and to leave no trace.
fn expect_no_copy(arguments: Str, why: Str) {
  before = (entry_names(), on_disk(() => io.list_names(".")))
  result = run_command("copy {arguments}")
  expect result.stderr.contains(why) and result.stdout == "" and result.exit_code == 1
  expect (entry_names(), on_disk(() => io.list_names("."))) == before
}

test "a file is copied to the path that it had, and gets its row from find" with scenarios {
  with_basket(home, () => {
    id = throw_away(each("home", "home/school", "home/school/sums"))
    on_disk(() => io.make_folders("home/school"))
    columns = run_command("find sums").stdout.split('\t').list().map(column => Text(column))
    expect run_command("copy home/school/sums").stdout
      == "{id}\tcopied to /here/home/school/sums\t{columns[2..].join("\t")}"
    expect read_file("home/school/sums") == "sums\n" and entry_names() == [id]
  })
}

test "of two essays, none is copied until one is chosen" with scenarios {
  with_basket([("home/essay", "first")], () => {
    written = FileTime.from_seconds(1_000_000_000, 123_456_789)
    on_disk(() => {
      file_details.chmod("home/essay", 0o640)
      file_details.set_times("home/essay", written, written)
    })

    first = throw_away("home -s a")
    write_file("home/essay", "second")
    _ = throw_away("home -s b")
    listed = run_command("list")
    result = run_command("copy home/essay --to e")
    expect result.stdout == run_command("find essay").stdout and found_rows(result).size == 2
    expect result.exit_code == 1 and result.stderr.contains("--from") and metadata("e") is none
    expect_no_copy("home/essay --to e --from {first} --session b", "nothing")

    expect_copy("home/essay --to e {each("--session a", "--from {first}")}")
    expect read_file("e") == "first"
    expect metadata("e") is some(made) and made.mode == 0o640 and made.modified == written
    expect run_command("list") == listed
  })
}

test "an item that can't be looked into may have the path too" with scenarios {
  with_basket([("home/essay", "first")], () => {
    on_disk(() => file_details.chmod("home", 0o600))
    closed = throw_away("home")
    expect_no_copy("home/essay --to e", "can't tell if item {closed} has /here/home/essay")
    write_file("home/essay", "second")
    readable = throw_away("home")
    expect_refusal("copy home/essay --to e", "--from")
    expect_copy("home/essay --to e --from {readable}")
  })
}

test "a copy needs a free name, in a folder that's on the basket's disk and outside it"
    with scenarios {
  with_basket(home, () => {
    id = throw_away("home")
    write_file("taken", "mine")
    on_disk(() => {
      io.make_folders("empty")
      file_details.make_symlink("nowhere", "broken")
      file_details.make_symlink("/basket/items", "sneaky")
    })

    expect_no_copy("home/school/Essay.odt", "isn't there. Choose another place with --to")
    for (to, why) in [
      ("typo/x", "isn't there. Choose another place with --to"),
      ("taken/x", "isn't there. Choose another place with --to"),
      ("taken", "something has that name"),
      ("empty/", "something has that name"),
      ("broken", "something has that name"),
      ("/", "something has that name"),
      ("sneaky/{id}/item/x", "inside the basket"),
      ("/tmp/x", "same file system"),
    ] {
      expect_no_copy("home/bank.pdf --from {id} --to {to}", why)
    }

    expect tree(".") == ["taken=mine"]
  })
}

test "a copy goes into no folder that a restore wouldn't" with scenarios {
  with_basket([("seat/essay", "Ann's")], () => {
    give("seat", 1001)
    id = throw_away("seat")
    on_disk(() => io.make_folders("seat"))
    give("seat", 1002)
    for arguments in ["", "--from {id}"] {
      expect_no_copy("seat/essay {arguments}", "belongs to someone else")
    }

    // Staff say where root's items go, but only choose another's folder for Ann's along with its
    // id.
    expect_copy("seat/essay --to seat/roots")
    give("/basket/items/{id}", 1001)
    expect_no_copy("seat/essay --to seat/anns", "belongs to someone else")
    expect_copy("seat/essay --to seat/anns --from {id}")
    expect_copy("seat/essay --to staffs")

    give("/basket/items/{id}", each(0, 1001))
    give("seat", 1001)
    expect_copy("seat/essay")
  })
}
