// Whose a copy is, and what a patron can get by one.
import file_details
import io
import unix { FakeProcess, Process }
import server/scenarios { run_command }
import ./pausing { at_each_operation }
import ./scene {
  ann, become, bo, expect_refusal, give, inside_here, metadata, on_disk, throw_away, tree,
  with_basket,
}

const home: [(Str, [u8])] = [("home/mine", "Bo's"), ("home/lent/book", "secret")]

fn set(path: Str, user: Int, group: Int, mode: Int) {
  on_disk(() => {
    file_details.chown(inside_here(path), user, group)
    file_details.chmod(inside_here(path), mode)
  })
}

// Bo's home, with a link of Ann's and a folder of hers that anyone can read.
fn furnish_home() {
  set("home", bo, bo, 0o700)
  set("home/mine", bo, 50, 0o640)
  set("home/lent", ann, ann, 0o755)
  set("home/lent/book", ann, ann, 0o644)
  on_disk(() => file_details.make_symlink("mine", "home/link"))
  give("home/link", ann)
}

fn throw_away_as(user: Int) -> Text {
  id = throw_away("home")
  give("/basket/items/{id}", user)
  id
}

fn owners_of_copy() -> List<Text> {
  ["made", "made/mine", "made/lent", "made/lent/book", "made/link"].map(path => {
    found = metadata(inside_here(path)) else panic("{path} wasn't copied")
    "{found.user}:{found.group}"
  })
}

test "root's copy keeps the owners, unless it's from a patron's item" with scenarios {
  with_basket(home, () => {
    furnish_home()
    (keeper, lent) = each((0, ann), (bo, bo))
    _ = throw_away_as(keeper)
    expect run_command("copy home --to made").exit_code == 0
    expect owners_of_copy()
      == ["{bo}:{bo}", "{bo}:50", "{lent}:{lent}", "{lent}:{lent}", "{lent}:{lent}"]
  })
}

test "root gives a patron no file that they couldn't read, or couldn't reach" with scenarios {
  with_basket(home, () => {
    furnish_home()
    (path, mode) = each(
      ("home/lent/book", 0o600),
      ("home/lent/book", 0o640),
      ("home/lent/book", 0o604),
      ("home/lent/book", 0o633),
      ("home/lent", 0o700),
      ("home/lent", 0o750),
      ("home/lent", 0o744),
    )

    set(path, each(0, ann), each(0, bo), mode)
    id = throw_away_as(bo)
    for copied in ["home", "home/lent", "home/lent/book"] {
      expect_refusal("copy {copied} --from {id} --to made", "/here/{path} in item {id}: the patron")
      expect metadata("made") is none
    }

    expect run_command("copy home/mine --to made").exit_code == 0
  })
}

test "an item that's no account's keeps its owners, and only gives up what's open to everyone"
    with scenarios {
  with_basket(home, () => {
    furnish_home()
    set("home", bo, bo, 0o755)
    owner = each(0, ann, bo)
    mode = each(0o755, 0o700)
    set("home/lent", owner, owner, mode)
    id = throw_away_as(owner)
    on_disk(() => file_details.chmod("/basket/items/{id}", 0o777))
    command = "copy home/lent/book --from {id} --to made"
    if mode == 0o700 { return expect_refusal(command, "the patron") }
    expect run_command(command).exit_code == 0 and metadata("made")?.user == ann
  })
}

test "a folder that a patron can only pass through gives up a file by name, and not its list"
    with scenarios {
  with_basket(home, () => {
    furnish_home()
    set("home/lent", ann, ann, 0o711)
    _ = throw_away_as(bo)
    expect_refusal("copy home/lent --to made", "the patron")
    expect run_command("copy home/lent/book --to made").exit_code == 0
  })
}

test "a patron who swaps names in their item during root's copy gains nothing" with scenarios {
  with_basket([("home/a/file", "Bo's"), ("home/b/file", "secret")], () => {
    for path in ["home", "home/a", "home/a/file"] { give(inside_here(path), bo) }
    (mine, theirs, mode) = each(("a", "b", 0o700), ("a/file", "b/file", 0o600))
    set("home/{theirs}", 0, 0, mode)
    id = throw_away_as(bo)
    (_, swapped) = at_each_operation(
      260,
      () => run_command("copy home/a --to made"),
      _ => on_disk(() => io.Folder.open_to_edit("/basket/items/{id}/item").swap(mine, theirs)),
    )

    if swapped is none or metadata("made") is not none { expect tree("made") == ["file=Bo's"] }
  })
}

test "a patron copies from their own items only, and the copy is theirs"
    with scenarios, Process = FakeProcess.new() {
  with_basket(home, () => {
    furnish_home()
    id = throw_away_as(bo)
    copier = each(ann, bo)
    give("/here", copier)
    become(copier, group: copier)
    if copier == ann {
      expect_refusal("copy home --to made {each("", "--from {id}")}", "nothing")
      expect metadata("made") is none
    } else {
      expect run_command("copy home --to made").stderr == ""
      expect owners_of_copy().all(owner => owner.starts_with("{bo}:"))
    }
  })
}
