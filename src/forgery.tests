// A patron can write anything in their own entries. Staff then restore things as root.
import file_details
import io
import json
import server/scenarios { run_command, write_file }
import ./samples
import ./scene { ann, bo, expect_refusal, give, inside_here, on_disk, throw_away, with_basket }

fn names_below(folder: Path) -> List<Text> {
  on_disk(() => io.walk(folder, _ => true).map(found => Text(found.name)))
}

test "whatever Bo's record says, no rebuild adds a name to Ann's folders" with scenarios {
  with_basket([("ann/hw/art/cat", "forged"), ("ann/desk/pen", "Ann's")], () => {
    anns_id = each(ann, 65534, 0xffff_fffe)
    for folder in ["ann", "ann/hw", "ann/hw/art", "ann/desk"] { give(inside_here(folder), anns_id) }
    origin = each("ann/hw", "ann/hw/art", "ann/hw/art/cat")
    entry: Path = "/basket/items/{throw_away(origin)}"

    // It's his own entry, or somebody else's folder that he could write in and move.
    (owner, mode) = each((bo, 0o700), (bo, 0o777), (anns_id, 0o770), (0, 0o707))
    give(entry, owner)
    on_disk(() => file_details.chmod(entry, mode))
    if each(true, false) { on_disk(() => io.remove_tree("ann/hw")) }

    before = names_below("ann")
    target = each("ann", "ann/hw", "ann/hw/art", "ann/hw/art/cat")
    to = each("", "--to ann", "--to ann/new", "--to ann/desk", "--to ann/desk/new")
    expect run_command("restore {target} {to}").exit_code == 1
    expect names_below("ann") == before
  })
}

// So refusing everything wouldn't do.
test "Bo's pieces can be rebuilt in a folder of his, or of the staff's" with scenarios {
  with_basket([("bo/hw/essay", "Bo's"), ("staff/rota", "")], () => {
    for folder in ["bo", "bo/hw"] { give(inside_here(folder), bo) }
    give("/basket/items/{throw_away(each("bo/hw", "bo/hw/essay"))}", bo)
    folder = each("bo", "staff")
    expect run_command("restore bo/hw --to {folder}/found").exit_code == 0
    expect names_below("./{folder}/found") == ["essay"]
  })
}

// Returns a record for a path of that many names, each of one byte.
fn record_at_depth(depth: Int) -> Text {
  json.encode(samples.sample("/a".repeat(depth), List.filled(depth, 1), 10).record)
}

test "a record for a path that's deeper than any real one is damaged" with scenarios {
  with_basket([("a", "1")], () => {
    id = throw_away("a")
    write_file("/basket/items/{id}/record.json", record_at_depth(2048))
    expect run_command("purge --all --dry-run").exit_code == 0
    write_file("/basket/items/{id}/record.json", record_at_depth(each(2049, 3000)))
    expect_refusal("purge --all --dry-run", "can't read item {id}")
  })
}
