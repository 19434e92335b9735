// Making a folder again. It's drafted inside the basket, and only appears once it's ready.
part of basket

// How to make a folder again.
pub data Blueprint {
  like: Parent,  // It gives nobody more than this did.
  owner: Account,
  original: Identity,  // the folder that it stands in for
  piece: Id,           // the item that it's made for, whose entry gets the note of that
}

// Makes a folder like one that has gone, unless the name is taken. It's drafted in a spare entry
// and then moved, so that a crash can't leave it with the wrong owner or mode, or without its note.
pub fn Basket.make_folder(self, parent: io.Folder, name: Str, blueprint: Blueprint) {
  // Outside the basket, all that it does is a rename that can't replace anything.
  claim never uses files except [
    files.read,
    io.Folder.lock,
    io.Folder.make_folders,
    file_details.set_metadata,
    access.drop_lists,
    io.Folder.sync,
    io.Folder.rename_new,
    Basket.new_entry,
    Entry.note_stand_in,
    Basket.remove_if_vacant,
  ]
  claim before io.Folder.rename_new(_, _, to, _, into) { to == name and is_folder(into, parent) }

  // By then it has been given the mode that suits its real owner, group and lists, and the old
  // ones.
  claim before io.Folder.rename_new(source, from, _, _, _) {
    last file_details.set_metadata<io.Folder>(changed, path, mode, _, _, user, group) returned _
      and path == ""
      and user is none
      and group is none
      and (any io.Folder.subfolder(above, below) returned opened {
        identical(above, source) and below == from and identical(opened, changed)
      })
      and last inspect.parent_of(seen) returned found
      and identical(seen, changed)
      and mode
        == rights.narrowed(Parent { ..found, mode: blueprint.like.mode | 0o700 }, blueprint.like)
  }

  spare = @new_entry()
  _lock = spare.folder.lock()
  spare.move_new_folder(parent, name, blueprint, (made, mode) => {
    @entry(blueprint.piece).note_stand_in(made, blueprint.original, mode)
  }) catch e {
    @remove_if_vacant(spare)
    if e.reason is :exists { return }
    fail e
  }

  @remove_if_vacant(spare)
}

fn Entry.move_new_folder(
  self,
  parent: io.Folder,
  name: Str,
  blueprint: Blueprint,
  before_move: fn(Identity, Mode) fails io.Error,
) {
  @folder.make_folders(draft_name, durable: false)
  draft = @folder.subfolder(draft_name)
  access.drop_lists(draft)
  set_owner(draft, blueprint.owner)

  // Its owner has to be able to put the pieces in it.
  made = inspect.parent_of(draft)
  mode = rights.narrowed(Parent { ..made, mode: blueprint.like.mode | 0o700 }, blueprint.like)
  file_details.set_metadata(draft, mode: mode)
  draft.sync()
  before_move(made.identity(), mode)
  @folder.rename_new(draft_name, name, into: parent)
}

fn set_owner(draft: io.Folder, owner: Account) {
  if Process.user() == 0 {
    file_details.set_metadata(draft, user: owner.user, group: owner.group)
  } else {
    // A patron can only give it a group that they're in.
    file_details.set_metadata(draft, group: owner.group) catch io.Error {
      reason: :denied | :invalid,
      ..,
    } {}
  }
}
