// What a purge really frees, which isn't always what the records say.
import file_details
import json
import tasks
import server/scenarios { main_host, read_file, run_command, wait, write_file }
import ../item { Record }
import ./pausing { at_each_operation }
import ./scene { on_disk, rows, throw_away, with_basket }

type Kind = plain | linked_elsewhere | forged_size | grown

// What purging one really frees.
table freed_kib(kind: Kind) -> Int {
  :plain or :forged_size => 64
  :linked_elsewhere      => 0
  :grown                 => 192
}

const kib = 1 << 10

fn throw_away_one(name: Str, kind: Kind) {
  write_file(name, "x".repeat(64 * kib))
  if kind is :linked_elsewhere {
    on_disk(() => file_details.make_hard_link("./{name}", "./{name}-too"))
  }

  entry = "/basket/items/{throw_away("{name} --grace 0s")}"
  if kind is :grown { write_file("{entry}/item", "x".repeat(192 * kib)) }
  saved = "{entry}/record.json"
  if kind is :forged_size {
    var record = json.try_decode<Record>(read_file(saved) else "") else panic("no record")
    record.traits.bytes = 1 << 56
    write_file(saved, json.encode(record))
  }
}

test "a purge only stops short of the room that's wanted when nothing is left, and says so"
    with scenarios {
  with_basket([], () => {
    for name in ["a", "b", "c"] { throw_away_one(name, each(Kind.all)) }
    wait(1h)
    main_host().edit_disk(disk => { disk.free_bytes = 0 })
    wanted = each(1, 32, 64, 65, 128, 192, 193) * kib
    result = run_command("purge --until-available {wanted}")
    main_host().edit_disk(disk => {
      expect result.exit_code == if disk.free_bytes >= wanted { 0 } else { 1 }
      if disk.free_bytes < wanted { expect rows(result).size == 3 }
    })
  })
}

test "a log that has grown in the basket is enough, and the homework stays" with scenarios {
  with_basket([("log", "x"), ("essay", "1"), ("sums", "2")], () => {
    log = throw_away("log --grace 0s -s over")
    expect run_command("end-session over").exit_code == 0
    write_file("/basket/items/{log}/item", "x".repeat(100 * kib))
    _ = throw_away("essay sums --grace 0s")
    wait(1h)
    main_host().edit_disk(disk => { disk.free_bytes = 0 })
    result = run_command("purge --until-available 50K")
    expect rows(result) == ["purged /here/log"] and result.exit_code == 0
  })
}

test "a purge takes no item once those before it have made the room" with scenarios {
  with_basket([], () => {
    kinds = Map.of(["a", "b", "c"], name => (Text("purged /here/{name}"), each(Kind.all)))
    for row, kind in kinds { throw_away_one(row.trim_prefix("purged /here/"), kind) }
    wait(1h)
    main_host().edit_disk(disk => { disk.free_bytes = 0 })
    wanted = each(1, 64, 65, 192, 193, 256, 257)
    result = run_command("purge --until-available {wanted}K")
    var room = 0
    for row in rows(result) {
      expect room < wanted
      room += freed_kib(kinds[row])
    }

    expect result.exit_code == if room >= wanted { 0 } else { 1 }
  })
}

fn fill_with(count: Int) {
  for index in 0..count { throw_away_one("file{index}", :plain) }
  wait(1h)
  main_host().edit_disk(disk => { disk.free_bytes = 0 })
}

test "a purge takes at most one item once something else has made the room" with scenarios {
  with_basket([], () => {
    fill_with(4)
    (result, gone) = at_each_operation(
      300,
      () => run_command("purge --until-available 1M"),
      _ => {
        main_host().edit_disk(disk => { disk.free_bytes = 1024 * kib })
        4 - rows(run_command("list")).size
      },
    )

    taken = gone else return
    expect rows(result).size <= taken + 1
    if taken < 4 { expect result.exit_code == 0 }
  })
}

test "purges that overlap each take at most one item too many" with scenarios {
  with_basket([], () => {
    fill_with(12)
    commands = List.filled(3, Text("purge --until-available 256K"))
    results = simulate(only: [], () => tasks.map(commands, command => run_command(command)))
    expect results.all(result => result.exit_code == 0)
    expect 4 <= results.sum(result => rows(result).size) <= 4 + 3
  })
}

test "the purger goes on until the disk really has the room" with scenarios {
  with_basket([("linked", "x".repeat(256 << 10)), ("plain", "x".repeat(64 << 10))], () => {
    on_disk(() => file_details.make_hard_link("linked", "other-name"))
    _ = throw_away("linked plain --grace 0s")
    wait(1h)
    main_host().edit_disk(disk => { disk.free_bytes = 0 })
    result = run_command("purge --until-available 64K")
    expect rows(result) == ["purged /here/linked", "purged /here/plain"] and result.exit_code == 0
  })
}
