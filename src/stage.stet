// Where a copy is made before it's moved into place by one rename:
//
//     items/copy-ID/        private, and locked for as long as its run lives
//     items/copy-ID/copy    the file, link or folder so far
//
// Its name is no item's id, so nothing that reads the entries sees it.
import codec
import file_details { Opened }
import io
import ./basket { Basket }
import ./item
import ./rights

const prefix = "copy-"
const copy_name = "copy"

pub type Stage { name: Text, folder: io.Folder, lock: io.Lock }

// Lends `work` a new stage, and then removes what's left of it.
pub fn with_stage<T: Owned, E>(basket: Basket, work: fn(Stage) -> T fails E) -> T {
  stage = Stage.new(basket)
  outcome = work(stage) catch e {
    stage.tidy(basket)
    fail e
  }

  stage.tidy(basket)
  outcome
}

fn Stage.new(basket: Basket) -> Stage {
  name = "{prefix}{codec.hex(Random.bytes(item.id_digits / 2))}"
  file_details.make_folder("{basket.path}/items/{name}", 0o700, durable: false)
  folder = basket.items.subfolder(name)
  lock = folder.lock()
  Stage { name, folder, lock }
}

// A failure here says nothing about the copy.
fn Stage.tidy(self, basket: Basket) {
  basket.items.remove_tree(@name, durable: false) catch _ {}
}

pub fn Stage.add_file(self, original: io.File) {
  made = @folder.create_new(copy_name, none, mode: 0o600)
  original.fail_if_changed(() => original.read_with(chunk => made.add(chunk)))
  copy_metadata(original, made)
  made.close()
}

fn copy_metadata(original: io.File, made: any Opened) {
  found = file_details.metadata_of(original)

  // With an access list, a mode means something else. This also keeps the group, where it may.
  _ = file_details.copy_permissions(original, made)
  file_details.set_metadata(made, mode: rights.mode_of_copy(found.mode), modified: found.modified)
}

pub fn Stage.sync(self) { @folder.sync_tree() }

pub fn Stage.publish(self, parent: io.Folder, name: Str) {
  @folder.rename_new(copy_name, name, into: parent)
}
