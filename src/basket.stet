// The shared folder.
import file_details
import io

pub type Basket { path: Path }

pub data NotABasket { path: Text }

pub NotABasket is Shown {
  fn text(self) -> LogLine {
    "{@path} isn't a wastebasket. Make one with `wastebasket init`"
  }
}

// Everyone may add a name, and only its owner may move or remove it, as in /tmp.
const shared_mode = 0o1777

// The top folder follows the umask. Whoever may enter it may use the basket.
pub fn create(path: Path) {
  io.make_folders("{path}/items")
  file_details.chmod("{path}/items", shared_mode)
  io.sync("{path}/items")
}

pub fn Basket.open(path: Path) -> Basket {
  if not io.exists("{path}/items") { fail NotABasket { path: path.display() } }
  Basket { path }
}
