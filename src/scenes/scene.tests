// Helpers for tests that run the real main on a simulated machine. Its working folder is /here.
import file_details
import io
import json
import system
import time
import unix { FakeProcess, FileIdentity, FileInfo, Metadata, Process }
import server/scenarios { CommandResult, main_host, read_file, run_command, wait, write_file }
import ../item { Record }
import ../main

// The accounts of two patrons. Staff are root.
pub const ann = 1001
pub const bo = 1002

// Ann's folder, for tests that throw it away in pieces.
pub const anns_homework: [(Str, [u8])] = [
  ("hw/draft", "draft"),
  ("hw/art/sketch", "sketch"),
  ("hw/essay", "Ann's"),
  ("hw/notes", "notes"),
]

// A smaller one, for tests that are run many times, and what `tree` shows of it.
pub const art_homework: [(Str, [u8])] = [
  ("hw/essay", "1"),
  ("hw/art/cat", "2"),
  ("hw/art/dog", "3"),
]

pub const art_homework_files: List<Text> = ["hw/art/cat=2", "hw/art/dog=3", "hw/essay=1"]

with Process = FakeProcess.new()

// Runs the commands that follow as that user. The test has to have a FakeProcess.
pub fn become(user: Int, group: Int) {
  Process.own_user = user
  main_host().edit_disk(disk => {
    disk.user = user
    disk.group = group
  })
}

// Runs a scene on a machine that has these files and an empty basket.
pub fn with_basket(files: [(Str, [u8])], scene: fn()) {
  scenarios.run(
    main.main,
    autostart: false,
    settings: ["WASTEBASKET=/basket"],
    files: files,
    () => {
      expect run_command("init") == CommandResult {}
      scene()
    },
  )
}

// The same, on a disk that knows when each file was made. One from `write_file` counts as made when
// the machine started.
pub fn with_dated_basket(files: [(Str, [u8])], scene: fn()) {
  scenarios.run(
    main_with_creation_times,
    autostart: false,
    settings: ["WASTEBASKET=/basket"],
    () => {
      expect run_command("init") == CommandResult {}
      for (path, contents) in files { write_file(path, contents) }
      scene()
    },
  )
}

// The fake disk keeps no creation times. It never changes an access time, so that stands in.
data CreationTimes {}

CreationTimes is FileInfo {
  forward stat,
    stat_of,
    open_parent,
    read_folder,
    read_names,
    read_link_in,
    disk_space,
    get_attribute,
    check_access,
    has_writer_in,
    real_path_of,
    take_cause,
    forget_causes,
    are_new_files_private

  // It keeps no access lists either, so an attribute that it does keep stands in for one.
  fn read_attributes(self, file: system.OpenFile) -> FileInfo.read_attributes {
    match FileInfo.read_attributes(file) {
      :ok(names) => :ok(names.map(name => name.replace("user.posix_acl", "system.posix_acl")))
      :failed(reason) => :failed(reason)
    }
  }

  fn id_of(self, file: system.OpenFile) -> FileInfo.id_of {
    match FileInfo.stat_of(file) {
      :ok(found) => :ok(FileIdentity { mount: 1, created: found.accessed.moment().micros() * 1000 })
      :failed(reason) => :failed(reason)
    }
  }
}

fn main_with_creation_times() -> u8 {
  with FileInfo = CreationTimes {} { main.main() }
}

// Runs file calls of the test's own on the machine's disk.
pub fn on_disk<R>(f: fn() -> R fails io.Error) -> R {
  main_host().run_function(() => f() catch e { panic("{e}") })
}

pub fn inside_here(path: Str) -> Path { system.any_path("/here/{path}") }

pub fn metadata(path: Path) -> Metadata? { on_disk(() => file_details.metadata(path, false)) }

pub fn give(path: Path, user: Int) { on_disk(() => file_details.chown(path, user, user)) }

pub fn entry_names() -> List<Text> { on_disk(() => io.list_names("/basket/items")) }

pub fn record_of(id: Str) -> Record {
  saved = read_file("/basket/items/{id}/record.json") else panic("{id} has no record")
  json.try_decode<Record>(saved) else panic("{id} has a damaged record")
}

// Returns each file below a folder with its contents, as in "art/sketch=a cat".
pub fn tree(folder: Path) -> List<Text> {
  on_disk(() => {
    files = io.walk(folder, _ => true).filter(found => found.stat.kind is :file)
    files.map(file => "{file.name}={io.read_text(file.path)}")
  })
}

// The contents of every file that's still in the basket, other than its own records.
pub fn left_in_basket() -> List<Text> {
  tree("/basket/items").filter(file => file.contains("/item") or file.contains("/doomed"))
}

// Returns all that a copy has to keep of `top` and of each thing below it, as in
// "/art/cat 644 1803891600000000000 a cat". Modes are cut down to `mask`.
pub fn likeness(top: Path, mask: Int = 0o7777) -> List<Text> {
  on_disk(() => {
    var lines: List<Text> = [describe(top, "", mask)]
    if file_details.metadata(top, false)?.kind != :folder { return lines }
    for found in io.walk(top, _ => true) { lines.push(describe(found.path, found.name, mask)) }
    lines
  })
}

fn describe(path: Path, name: Str, mask: Int) -> Text {
  found = file_details.metadata(path, false) else panic("{name} has gone")
  contents: Text = match found.kind {
    :file => io.read_text(path)
    :link => "-> {system.decode_file_name(file_details.link_target(path))}"
    else => found.kind.name
  }

  "/{name} {(found.mode & mask).to_radix(8)} {found.modified} {contents}"
}

pub fn succeed(command: Str) { expect run_command(command).exit_code == 0 }

// Throws one thing away, and returns its id.
pub fn throw_away(arguments: Str) -> Text {
  result = run_command("put {arguments}")
  expect result.exit_code == 0 and result.stderr == ""
  result.stdout.cut('\t').0
}

// Throws things away, and purges them.
pub fn purge(arguments: Str) {
  _ = throw_away("{arguments} --grace 0s")
  wait(1s)
  expect run_command("purge --all").exit_code == 0
}

// Returns a time that's clearly after what has been done, and before what's done next.
pub fn pause() -> Moment {
  wait(1s)
  now = Clock.now()
  wait(1s)
  now
}

// Returns the status and the origin from each row that a command printed, as in "kept /here/a".
pub fn rows(result: CommandResult) -> List<Text> {
  var found = List<Text>()
  for line in result.stdout.lines() {
    [_, status, _, _, _, origin] = line.split('\t').list() else continue
    found.push("{status.cut(' ').0} {origin}")
  }

  found
}

// The same for the rows that `find` and `copy` print, which have a seventh column.
pub fn found_rows(result: CommandResult) -> List<Text> {
  var found = List<Text>()
  for line in result.stdout.lines() {
    [_, status, _, _, _, path, _] = line.split('\t').list() else continue
    found.push("{status.cut(' ').0} {path}")
  }

  found
}

pub data Promise { id: Text, until: Moment, origin: Text }

// Reads the lines that `put` and `keep` print.
pub fn promises(result: CommandResult) -> List<Promise> {
  result.stdout.lines().map(line => {
    [id, status, origin] = line.split('\t').list() else panic("{line} isn't a promise")
    until = time.parse(status.trim_prefix("kept until ")) else panic("{status} has no time")
    Promise { id, until, origin }
  })
}

// Returns the id from each row that has exactly that status.
pub fn ids_with(result: CommandResult, status: Str) -> List<Text> {
  found = result.stdout.lines().filter(line => line.split('\t').get(1) == status)
  found.map(line => Text(line.cut('\t').0))
}

// Runs a command that has to fail with a message that says `why`.
pub fn expect_refusal(arguments: Str, why: Str, exit_code: Int = 1) {
  result = run_command(arguments)
  expect result.stderr.contains(why)
  expect result.exit_code == exit_code
}
