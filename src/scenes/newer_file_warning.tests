// What `restore` and `copy` say when a newer file may have been purged with its folder.
import io
import server/scenarios { read_file, run_command, wait, write_file }
import ./pausing { at_each_operation }
import ./scene { inside_here, on_disk, purge, record_of, throw_away, with_basket }

test "Bo is warned that the essay he's given may not be the last one" with scenarios {
  with_basket([("hw/essay", "Ann's")], () => {
    _ = throw_away("hw/essay")
    write_file("hw/essay", "Bo's")
    purge("hw")
    (command, given) = each(("restore hw/essay", "hw/essay"), ("copy hw/essay --to e", "e"))
    result = run_command(command)
    expect read_file(given) == "Ann's"
    expect result.stderr.contains("/here/hw ") and result.exit_code == 1
  })
}

// Something else that's thrown away. It has no essay, but nobody can tell once it's purged.
table Other         | path: Str  | is_above: Bool | is_purged: Bool | session: Str {
  folder            | "home/hw"  | true           | true            | "a"
  top_folder        | "home"     | true           | true            | "b"
  held_folder       | "home/hw"  | true           | false           | "a"
  folder_beside     | "home/art" | false          | true            | "a"
  file_in_its_place | "home/hw"  | false          | true            | "a"
}

fn throw_away_other(other: Other) -> Text {
  on_disk(() => {
    io.remove_tree("home")
    io.make_folders("home/art")
    place = inside_here(other.path)
    if other is :file_in_its_place { io.save(place, "") } else { io.make_folders(place) }
  })

  throw_away("{other.path} -s {other.session} --grace {if other.is_purged { 0s } else { 1h }}")
}

test "just the last folder that was purged from above a path, and went after its file, is named"
    with scenarios {
  with_basket([], () => {
    before = throw_away_other(:folder)
    write_file("home/hw/essay", "Ann's")
    essay = throw_away("home/hw/essay -s a")
    others = [each(Other.all), each(Other.all)]
    ids = others.map(other => throw_away_other(other))
    wait(1s)
    expect run_command("purge --all").exit_code == 0

    // The sessions are those whose folders count.
    (command, sessions) = each(
      (Text("restore home/hw/essay"), "ab"),
      ("restore home/hw/essay --at {record_of(essay).began}", ""),
      ("restore-item {essay}", ""),
      ("copy home/hw/essay", "ab"),
      ("copy home/hw/essay -s a", "a"),
      ("copy home/hw/essay --from {essay}", ""),
    )

    last = others.find_last_where(other => {
      other.is_above and other.is_purged and sessions.contains(other.session)
    })

    result = run_command("{command} --to e")
    expect read_file("e") == "Ann's"
    expect ([before] + ids).filter(id => result.stderr.contains(id))
      == if last is some(index) { [ids[index]] } else { [] }
    expect result.exit_code == if last is none { 0 } else { 1 }
  })
}

test "a folder that's purged during a restore or a copy is named too, unless it stopped them"
    with scenarios {
  with_basket([("hw/essay", "Ann's")], () => {
    _ = throw_away("hw/essay")
    write_file("hw/essay", "Bo's")
    _ = throw_away("hw --grace 0s")
    wait(1s)
    command = "{each("restore", "copy")} hw/essay --to e"
    (result, purged) =
      at_each_operation(160, () => run_command(command), _ => run_command("purge --all"))

    expect result.exit_code == 1
    if read_file("e") is not none { expect result.stderr.contains("newer") }
  })
}
