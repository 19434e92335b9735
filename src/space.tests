// What a purge really frees, which isn't always what the records say.
import file_details
import json
import server/scenarios { main_host, read_file, run_command, wait, write_file }
import ./item { Record }
import ./scene { on_disk, rows, throw_away, with_basket }

type Kind = plain | linked_elsewhere | forged_size

const kib = 1 << 10

fn throw_away_one(name: Str, kind: Kind) {
  write_file(name, "x".repeat(64 * kib))
  if kind is :linked_elsewhere {
    on_disk(() => file_details.make_hard_link("./{name}", "./{name}-too"))
  }

  saved = "/basket/items/{throw_away("{name} --grace 0s")}/record.json"
  if kind is :forged_size {
    var record = json.try_decode<Record>(read_file(saved) else "") else panic("no record")
    record.traits.bytes = 1 << 56
    write_file(saved, json.encode(record))
  }
}

test "a purge only stops short of the room that's wanted when nothing is left, and says so"
    with scenarios {
  with_basket([], () => {
    for name in ["a", "b", "c"] { throw_away_one(name, each(Kind.all)) }
    wait(1h)
    main_host().edit_disk(disk => { disk.free_bytes = 0 })
    wanted = each(1, 32, 64, 65, 128, 192, 193) * kib
    result = run_command("purge --until-available {wanted}")
    main_host().edit_disk(disk => {
      expect result.exit_code == if disk.free_bytes >= wanted { 0 } else { 1 }
      if disk.free_bytes < wanted { expect rows(result).size == 3 }
    })
  })
}

test "a log that has grown in the basket is enough, and the homework stays" with scenarios {
  with_basket([("log", "x"), ("essay", "1"), ("sums", "2")], () => {
    log = throw_away("log --grace 0s -s over")
    expect run_command("end-session over").exit_code == 0
    write_file("/basket/items/{log}/item", "x".repeat(100 * kib))
    _ = throw_away("essay sums --grace 0s")
    wait(1h)
    main_host().edit_disk(disk => { disk.free_bytes = 0 })
    result = run_command("purge --until-available 50K")
    expect rows(result) == ["purged /here/log"] and result.exit_code == 0
  })
}
