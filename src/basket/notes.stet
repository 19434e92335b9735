// The notes that say which folders are stand-ins, and for what. Each is an empty file's name.
part of basket

// A folder that a restore made, and the one that it was made in place of.
pub data StandIn {
  made: Identity,
  original: Identity,
  mode: Mode?,  // the one that it was given, unless an earlier version made it
}

// Fails with :missing if the item has left.
fn Entry.note_stand_in(self, made: Identity, original: Identity, mode: Mode) {
  _lock = @lock_record(shared: false)
  if not @has_item() { fail @folder.error(item_name, :missing) }
  name = "{stand_in_prefix}{made.label()}_{original.label()}_{mode.to_radix(8)}"
  @folder.create_new(name, none).close() catch io.Error { reason: :exists, .. } {}
  @folder.sync()
}

fn Entry.stand_ins(self) -> List<StandIn> {
  @folder.list_names().filter_map(name => {
    match (try name.strip_prefix(stand_in_prefix)).split('_').list() {
      [made, original, mode] => StandIn {
        made: try Identity.from_label(made),
        original: try Identity.from_label(original),
        mode: try Mode.of(try mode.parse_digits(8)),
      }
      [made] => StandIn {
        made: try Identity.from_label(made),
        original: try @own_identity(),
        mode: none,
      }
      else => none
    }
  })
}

// Earlier versions only noted a stand-in for the entry's own purged folder, and didn't name that.
// If the record is damaged, the stand-in is taken for somebody's new folder.
fn Entry.own_identity(self) -> Identity? {
  @record().traits.identity() catch _ { none }
}

// The notes that can be believed about a folder of that owner's. One that's made for a patron's
// piece is always that patron's.
pub fn Entry.stand_ins_of(self, owner: Int) -> List<StandIn> {
  if @keeper() is some(keeper) and (keeper.user == 0 or keeper.user == owner) {
    @stand_ins()
  } else {
    []
  }
}
