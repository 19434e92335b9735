// Whom a folder that's made again lets in.
import file_details
import io
import unix { FakeProcess, FileControl, Process }
import server/scenarios { power_loss, read_file, run_command, write_file }
import ./pausing { at_each_operation }
import ./scene {
  ann, become, entry_names, expect_refusal, give, inside_here, metadata, on_disk, pause, purge,
  rows, throw_away, tree, with_basket, with_dated_basket,
}

test "a club's folder isn't opened to the group of the patron who threw a piece away"
    with scenarios {
  with_dated_basket([("hw/essay", "1")], () => {
    give("/here", ann)
    on_disk(() => {
      file_details.chown("hw", ann, 2000)
      file_details.chmod("hw", 0o770)
    })

    essay = throw_away("hw/essay")
    on_disk(() => {
      file_details.chown("/basket/items/{essay}", ann, 100)
      io.remove("hw")
    })

    expect run_command("restore hw/essay").exit_code == 0
    expect metadata("hw") is some(made) and made.user == ann and made.mode == 0o700
  })
}

const teacher = 1002

// With a list, the group's bits are the teacher's, and the group itself has none.
data Rights { mode: Int, group: Int = 100, user: Int = ann, has_list: Bool = false }

const all_rights: List<Rights> = [
  Rights { mode: 0o700 },
  Rights { mode: 0o755 },
  Rights { mode: 0o770 },
  Rights { mode: 0o705 },
  Rights { mode: 0o1777 },
  Rights { mode: 0o777 },
  Rights { mode: 0o2770, group: 2000 },
  Rights { mode: 0o705, group: 2000 },
  Rights { mode: 0o755, group: 2000 },
  Rights { mode: 0o770, has_list: true },
]

fn set_rights(rights: Rights) {
  on_disk(() => {
    file_details.chown("hw", rights.user, rights.group)
    if rights.has_list {
      folder = io.Folder.open_to_edit("hw")
      expect FileControl.set_attribute(folder.handle, "user.posix_acl_access", "teacher") is :done
    }

    file_details.chmod("hw", rights.mode)
  })
}

fn rights_of(path: Path) -> Rights {
  found = metadata(path) else panic("it wasn't made")
  Rights { mode: found.mode, group: found.group, user: found.user }
}

// What the kernel lets someone else do. The fourth bit is for removing other people's files.
fn Rights.allowed(self, user: Int, groups: [Int]) -> Int {
  bits = if @has_list and user == teacher {
    @mode >> 3
  } else if groups.has(@group) {
    if @has_list { 0 } else { @mode >> 3 }
  } else {
    @mode
  }

  (bits & 7) | if (bits & 2) != 0 and (@mode & 0o1000) == 0 { 8 } else { 0 }
}

fn Rights.gives_no_more_than(self, before: Rights) -> Bool {
  memberships: List<List<Int>> = [[], [100], [2000], [100, 2000]]
  [teacher, 1003].all(user => {
    memberships.all(groups => (@allowed(user, groups) & ~before.allowed(user, groups)) == 0)
  })
}

const homework: [(Str, [u8])] = [("hw/readme", "1"), ("hw/art/diary", "2")]

// Throws the readme away, and then the diary, and removes their folder.
fn throw_away_both(first: Rights, second: Rights, thrower: Int = 0) -> List<Text> {
  give("/here", ann)
  give("hw/art", ann)
  ids = [("readme", first), ("art/diary", second)].map(((name, rights)) => {
    set_rights(rights)
    id = throw_away("hw/{name}")
    on_disk(() => file_details.chown("/basket/items/{id}", thrower, 100))
    id
  })

  on_disk(() => io.remove_tree("hw"))
  ids
}

test "whatever rights a folder had at each put, it lets in nobody whom it then kept out"
    with scenarios {
  first = each(all_rights)
  second = each(all_rights)
  if first.has_list and not second.has_list { return }  // The fake disk can't remove a list.
  with_dated_basket(homework, () => {
    chosen = pause()
    thrower = each(0, ann)
    ids = throw_away_both(first, second, thrower)
    (commands, made) = each<(List<Text>, Path)>(
      (["restore hw --at {chosen}"], "hw"),
      (["restore hw --at {chosen} --to found"], "found"),
      (["restore hw", "restore hw --at {chosen}"], "hw"),
      (["restore hw --to found", "restore hw --at {chosen} --to found"], "found"),
      (["restore hw/readme", "restore-item {ids[1]}"], "hw"),
    )

    for command in commands { _ = run_command(command) }
    expect tree(made) == ["art/diary=2", "readme=1"]
    now = rights_of(made)
    expect now.user == ann and (now.mode & 0o700) == 0o700
    expect now.gives_no_more_than(first) and now.gives_no_more_than(second)

    // So closing every folder wouldn't do.
    if first == second and not first.has_list and (thrower == 0 or first.group == 100) {
      expect now == first
    }
  })
}

test "a piece that stays in the basket has no say, and nor has one that's like the first"
    with scenarios {
  with_dated_basket(homework, () => {
    is_alike = each(false, true)
    _ = throw_away_both(
      Rights { mode: 0o750 },
      Rights { mode: if is_alike { 0o750 } else { 0o700 } },
    )
    expect run_command("restore hw/readme").exit_code == 0 and rights_of("hw").mode == 0o750
    if not is_alike { return }

    // Its owner opens it up on purpose.
    set_rights(Rights { mode: 0o775 })
    expect run_command("restore hw/art/diary").exit_code == 0 and rights_of("hw").mode == 0o775
  })
}

test "a folder that no restore made keeps its rights, whatever comes back" with scenarios {
  with_dated_basket(homework, () => {
    set_rights(Rights { mode: 0o700, user: 0 })
    _ = throw_away("hw/readme")
    if each(false, true) {
      on_disk(() => {
        io.remove_tree("hw")
        io.make_folders("hw")
      })
    }

    set_rights(Rights { mode: 0o755, user: 0 })
    expect run_command("restore hw/readme").exit_code == 0 and rights_of("hw").mode == 0o755
  })
}

test "a piece that was thrown away twice since the chosen time goes by both" with scenarios {
  with_dated_basket(homework, () => {
    chosen = pause()
    set_rights(Rights { mode: 0o700 })
    expect run_command("restore-item {throw_away("hw/readme")}").exit_code == 0
    _ = throw_away_both(Rights { mode: 0o755 }, Rights { mode: 0o755 })
    expect run_command("restore hw --at {chosen}").exit_code == 0 and rights_of("hw").mode == 0o700
  })
}

test "a folder that can't have its old owner is closed to all but its new one" with scenarios {
  with_dated_basket(homework, () => {
    teachers = Rights { mode: 0o775, user: teacher }
    _ = throw_away_both(teachers, teachers, ann)
    expect run_command("restore hw/readme").exit_code == 0
    expect rights_of("hw") == Rights { mode: 0o700 }
  })
}

test "a folder is closed if its record is too old to say whether it had a list" with scenarios {
  with_dated_basket([("a", "1")], () => {
    write_file("/basket/items/{throw_away("a")}/record.json", concat([
      `{"origin":"/hw/a","parents":[{"inode":77,"mode":493,"owner":{"user":0,"group":0}}],`,
      `"traits":{"inode":78,"is_folder":false,"bytes":512},"began":"2027-03-01T09:00:00Z",`,
      `"discarded":"2027-03-01T09:00:00Z","keep_until":"2027-03-08T09:00:00Z"}`,
    ]))

    expect run_command("restore /hw").exit_code == 0 and rights_of("/hw").mode == 0o700
  })
}

test "a patron's own restore opens a folder to no group but its old one"
    with scenarios, Process = FakeProcess.new() {
  with_dated_basket(homework, () => {
    before = each(all_rights)
    _ = throw_away_both(before, before, ann)
    become(ann, group: 100)
    expect run_command("restore hw/readme").exit_code == 0
    expect rights_of("hw").gives_no_more_than(before)
    if before.group == 100 and not before.has_list { expect rights_of("hw") == before }
  })
}

test "two restores at once leave a folder no more open than either piece had it" with scenarios {
  with_dated_basket(homework, () => {
    ids = throw_away_both(Rights { mode: 0o750 }, Rights { mode: 0o705 })
    paused = each(0, 1)
    (_, other) = at_each_operation(
      220,
      () => run_command("restore-item {ids[paused]}"),
      _ => run_command("restore-item {ids[1 - paused]}"),
    )

    if other is not none {
      expect tree("hw").size == 2 and rights_of("hw").mode == 0o700
    }
  })
}

test "whatever cuts a rebuild off, the diary is never in an open folder" with scenarios {
  with_dated_basket(homework, () => {
    chosen = pause()
    _ = throw_away_both(Rights { mode: 0o755 }, Rights { mode: 0o700 })
    _ = simulate(() => run_command("restore hw --at {chosen}"))
    power_loss()
    if read_file("hw/art/diary") is not none { expect rights_of("hw").mode == 0o700 }
  })
}

test "each folder that's made again has its own mode and owner, wherever it's made" with scenarios {
  with_basket([("home/hw/art/cat", "1"), ("x/y/other", "")], () => {
    folders = [("", 0o700, 1001), ("/hw", 0o750, 1002), ("/hw/art", 0o755, 1003)]
    for (below, mode, owner) in folders {
      give(inside_here("home{below}"), owner)
      on_disk(() => file_details.chmod(inside_here("home{below}"), mode))
    }

    cat = throw_away("home/hw/art/cat")
    is_purged = each(false, true)
    if is_purged { purge("home") } else { on_disk(() => io.remove_tree("home")) }

    // The new path is as deep as the old one, deeper or less deep.
    (command, top) = each(
      ("restore home --at 2027-03-01", "home"),
      ("restore home --at 2027-03-01 --to found", "found"),
      ("restore home --at 2027-03-01 --to x/y/found", "x/y/found"),
      ("restore home --at 2027-03-01 --to /found", "../found"),
      ("restore home/hw/art/cat", "home"),
      (Text("restore-item {cat}"), "home"),
    )

    expect rows(run_command(command)).has("restored /here/home/hw/art/cat")
    for (below, mode, owner) in folders {
      made = metadata(inside_here("{top}{below}")) else panic("{top}{below} wasn't made")
      expect made.mode == mode
      expect made.user == owner and made.group == owner
    }
  })
}

test "folders that have gone are made again, with their owners and modes" with scenarios {
  with_basket([("ann/hw/essay", "Ann's")], () => {
    give("ann", ann)
    give("ann/hw", ann)
    on_disk(() => file_details.chmod("ann/hw", 0o750))
    id = throw_away("ann/hw/essay")
    on_disk(() => io.remove_tree("ann"))
    expect_refusal("restore-item {id} --to typo/essay", "no such file")
    expect run_command("restore-item {id}").exit_code == 0
    expect read_file("ann/hw/essay") == "Ann's"
    expect metadata("ann")?.user == ann
    expect metadata("ann/hw") is some(made) and made.user == ann and made.mode == 0o750
    expect entry_names() == [id]
  })
}
