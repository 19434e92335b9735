// Where a copy is made before it's moved into place by one rename:
//
//     items/copy-ID/        private, and locked for as long as its run lives
//     items/copy-ID/copy    the file, link or folder so far
//
// Its name is no item's id, so nothing that reads the entries sees it.
import codec
import file_details { Opened }
import io
import system
import unix { FileControl, Metadata, Process }
import ./access
import ./basket { Basket }
import ./inspect
import ./item { Account, Id }
import ./rights

const prefix = "copy-"
const copy_name = "copy"

// Holding `lock` is what keeps the purger away.
pub type Stage { name: Text, folder: io.Folder, lock: io.Lock }

// Lends `work` a new stage, and then removes what's left of it.
pub fn with_stage<T: Owned, E>(home: Basket, work: fn(Stage) -> T fails E) -> T {
  stage = Stage.new(home)
  outcome = work(stage) catch e {
    stage.tidy(home)
    fail e
  }

  stage.tidy(home)
  outcome
}

fn Stage.new(home: Basket) -> Stage {
  loop {
    name = "{prefix}{codec.hex(Random.bytes(item.id_digits / 2))}"
    home.items.make_folders(name, mode: 0o700, durable: false)

    // Until it's locked, a purge takes it for a leftover, and then anyone can use its name.
    made = Stage.take_over(home, name) else continue
    found = file_details.metadata_of(made.folder)
    if found.user != Process.user() or (found.mode & 0o077) != 0 {
      fail made.folder.error("", :denied)
    }

    access.drop_lists(made.folder)
    return made
  }
}

// Returns none if another run is using that stage, or has removed it.
fn Stage.take_over(home: Basket, name: Str) -> Stage? {
  {
    folder = home.items.subfolder(name)
    lock = folder.lock(0s)
    if home.items.exists(name) { Stage { name, folder, lock } } else { none }
  } catch io.Error { reason: :busy | :missing, .. } {
    none
  }
}

// The names of this user's stages, including those that are in use.
pub fn names(home: Basket) -> List<Text> {
  home.items.list_names().filter(name => {
    name.strip_prefix(prefix) is some(digits)
      and Id.of(digits) is not none
      and file_details.metadata_in(home.items, name) is some(found)
      and found.kind is :folder
      and basket.is_mine(found.user)
  })
}

// Removes a stage whose run has died. Returns false if it's in use, has gone, or has something
// in it that no copy put there.
pub fn remove_if_abandoned(home: Basket, name: Str) -> Bool {
  abandoned = Stage.take_over(home, name) else return false
  if abandoned.folder.list_names().any(inside => inside != copy_name) { return false }
  abandoned.remove(home)
  true
}

// A failure here says nothing about the copy, and the next purge tries again.
fn Stage.tidy(self, home: Basket) {
  @remove(home) catch _ {}
}

fn Stage.remove(self, home: Basket) {
  home.items.remove_tree(@name, durable: false) catch io.Error { reason: :denied, .. } {
    access.make_folders_writable(@folder)
    home.items.remove_tree(@name, durable: false)
  }
}

// `below` is empty for the top of the copy, and is otherwise like /art/cat.
fn path_of(below: [u8]) -> Text { "{copy_name}{system.decode_file_name(below)}" }

// Here and below, `keeper` is whoever threw the item away.
pub fn Stage.add_file(self, below: [u8], original: io.File, keeper: Account?) {
  made = @folder.create_new(path_of(below), none, mode: 0o600)
  original.fail_if_changed(() => copy_contents(original, made))
  copy_metadata(original, made, keeper)
  made.close()
}

// Zeros are left as holes, or a sparse file that takes no room could fill the disk.
fn copy_contents(original: io.File, made: io.File) {
  var size = 0, written = 0
  original.read_with(chunk => {
    if chunk.any(byte => byte != 0) {
      made.write_at(size, chunk)
      written = size + chunk.size
    }

    size += chunk.size
  })

  if written < size { made.resize(size) }
}

pub fn Stage.add_link(self, below: [u8], target: [u8], original: Metadata, keeper: Account?) {
  owner = rights.owner_of_copy(inspect.owner_of(original), keeper, Process.user())
  @folder.with_parent(path_of(below), (parent, name) => {
    made = FileControl.any_link_in(target, parent.handle, system.raw_name_bytes(name))
    if made is :failed(reason) { fail reason }
    file_details.set_metadata(
      parent,
      name,
      modified: original.modified,
      user: owner?.user,
      group: owner?.group,
    )
  })
}

pub fn Stage.begin_folder(self, below: [u8]) {
  // Given the whole path, make_folders would open every folder on it, which is slow in a deep tree.
  @folder.with_parent(
    path_of(below),
    (parent, name) => parent.make_folders(name, mode: 0o700, durable: false),
  )
}

// This comes last, since filling a folder changes its time, and its mode may not allow that.
pub fn Stage.finish_folder(self, below: [u8], original: io.File, keeper: Account?) {
  copy_metadata(original, @folder.subfolder(path_of(below)), keeper)
}

fn copy_metadata(original: io.File, made: any Opened, keeper: Account?) {
  found = file_details.metadata_of(original)
  owner = rights.owner_of_copy(inspect.owner_of(found), keeper, Process.user())

  // With an access list, a mode means something else. This also keeps the group, where it may.
  _ = file_details.copy_permissions(original, made)
  file_details.set_metadata(
    made,
    mode: rights.mode_of_copy(found.mode),
    modified: found.modified,
    user: owner?.user,
    group: owner?.group,
  )
}

pub fn Stage.sync(self) {
  claim if succeeds {
    any io.Folder.sync_tree(folder, path) returned _ { identical(folder, @folder) and path == "" }
  }

  @folder.sync_tree()
}

pub fn Stage.publish(self, parent: io.Folder, name: Str) {
  // Outside the stage, all that it does is a rename that can't replace anything.
  claim never uses files except [
    files.read,
    io.Folder.rename_new,
    file_details.set_metadata,
    io.Folder.sync,
  ]
  claim before io.Folder.rename_new(source, from, to, durable, into) {
    identical(source, @folder)
      and from == copy_name
      and to == name
      and durable
      and into is some(folder)
      and identical(folder, parent)
  }

  claim before file_details.set_metadata<io.Folder>(changed, _, _, _, _, _, _) {
    any io.Folder.subfolder(above, _) returned opened {
      identical(above, @folder) and identical(opened, changed)
    }
  }

  @folder.rename_new(copy_name, name, into: parent) catch e {
    if e.reason is not :denied { fail e }
    made = file_details.metadata_in(@folder, copy_name) else fail e
    if made.kind is not :folder or (made.mode & 0o200) != 0 { fail e }

    // Only root can move a read-only folder as it is.
    top = @folder.subfolder(copy_name)
    file_details.set_metadata(top, mode: made.mode | 0o200)
    @folder.rename_new(copy_name, name, into: parent)
    file_details.set_metadata(top, mode: made.mode)
    top.sync()
  }
}
