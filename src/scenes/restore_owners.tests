// Whose folders a restore may add to. A patron can write anything in their own entries, and staff
// then restore things as root.
import file_details
import io
import server/scenarios { read_file, run_command }
import ./scene {
  ann, bo, expect_refusal, give, inside_here, metadata, on_disk, throw_away, tree, with_basket,
}

fn names_below(folder: Path) -> List<Text> {
  on_disk(() => io.walk(folder, _ => true).map(found => Text(found.name)))
}

test "whatever Bo's record says, no rebuild adds a name to Ann's folders" with scenarios {
  with_basket([("ann/hw/art/cat", "forged"), ("ann/desk/pen", "Ann's")], () => {
    anns_id = each(ann, 65534, 0xffff_fffe)
    for folder in ["ann", "ann/hw", "ann/hw/art", "ann/desk"] { give(inside_here(folder), anns_id) }
    origin = each("ann/hw", "ann/hw/art", "ann/hw/art/cat")
    entry: Path = "/basket/items/{throw_away(origin)}"

    // It's his own entry, or somebody else's folder that he could write in and move.
    (owner, mode) = each((bo, 0o700), (bo, 0o777), (anns_id, 0o770), (0, 0o707))
    give(entry, owner)
    on_disk(() => file_details.chmod(entry, mode))
    if each(true, false) { on_disk(() => io.remove_tree("ann/hw")) }

    before = names_below("ann")
    target = each("ann", "ann/hw", "ann/hw/art", "ann/hw/art/cat")
    to = each("", "--to ann", "--to ann/new", "--to ann/desk", "--to ann/desk/new")
    expect run_command("restore {target} {to}").exit_code == 1
    expect names_below("ann") == before
  })
}

// So refusing everything wouldn't do.
test "Bo's pieces can be rebuilt in a folder of his, or of the staff's" with scenarios {
  with_basket([("bo/hw/essay", "Bo's"), ("staff/rota", "")], () => {
    for folder in ["bo", "bo/hw"] { give(inside_here(folder), bo) }
    give("/basket/items/{throw_away(each("bo/hw", "bo/hw/essay"))}", bo)
    folder = each("bo", "staff")
    expect run_command("restore bo/hw --to {folder}/found").exit_code == 0
    expect names_below("./{folder}/found") == ["essay"]
  })
}

test "a patron's record can only choose a folder of that patron's" with scenarios {
  with_basket([("ann/profile", "forged"), ("bo/essay", "Bo's")], () => {
    give("ann", ann)
    give("bo", bo)
    forged = throw_away("ann/profile")
    honest = throw_away("bo/essay")
    for id in [forged, honest] { give("/basket/items/{id}", bo) }
    expect_refusal("restore-item {forged}", "belongs to someone else")
    expect read_file("ann/profile") is none
    expect run_command("restore-item {honest}").exit_code == 0
    expect run_command("restore-item {forged} --to evidence").exit_code == 0
  })
}

test "a piece doesn't go into a folder that someone else has taken over" with scenarios {
  with_basket([("seat/essay", "Ann's")], () => {
    give("seat", ann)
    id = throw_away("seat/essay")
    give("seat", bo)
    expect_refusal("restore-item {id}", "belongs to someone else")
    give("seat", ann)
    expect run_command("restore-item {id}").exit_code == 0
  })
}

test "a patron's record can't have a folder made for someone else, or outside their own"
    with scenarios {
  with_basket([("bo/a/essay", "1"), ("etc/cron/job", "2")], () => {
    inside = throw_away("bo/a/essay")
    outside = throw_away("etc/cron/job")
    for id in [inside, outside] { give("/basket/items/{id}", bo) }
    give("bo", bo)
    on_disk(() => {
      io.remove("bo/a")
      io.remove("etc/cron")
    })

    expect run_command("restore-item {inside}").exit_code == 0
    expect metadata("bo/a")?.user == bo
    expect_refusal("restore-item {outside}", "belongs to someone else")
    expect metadata("etc/cron") is none
  })
}

test "an entry that others could have filled isn't trusted as root's" with scenarios {
  with_basket([("etc/job", "forged")], () => {
    id = throw_away("etc/job")
    on_disk(() => file_details.chmod("/basket/items/{id}", each(0o777, 0o770, 0o707)))
    expect_refusal("restore etc/job", "belongs to someone else")
  })
}

test "a rebuild under another name doesn't put a patron's forged piece in someone else's folder"
    with scenarios {
  with_basket([("ann/essay", "forged")], () => {
    give("ann", ann)
    id = throw_away("ann/essay")
    give("/basket/items/{id}", bo)
    expect_refusal("restore ann/essay --to ann/essay.old", "belongs to someone else")
    expect tree("ann").is_empty()

    // Staff can still give that very item to her.
    expect run_command("restore-item {id} --to ann/from-bo").exit_code == 0
  })
}

test "a patron who opens up their entry doesn't pass for the account nobody" with scenarios {
  with_basket([("guest/profile", "forged")], () => {
    give("guest", 65534)
    id = throw_away("guest/profile")
    give("/basket/items/{id}", bo)
    on_disk(() => file_details.chmod("/basket/items/{id}", 0o777))
    expect_refusal("restore guest/profile", "belongs to someone else")
    expect tree("guest").is_empty()
  })
}
