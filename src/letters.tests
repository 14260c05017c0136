// The letters of the mains feeds, as they're read off the tree and the faces.
import random
import ./driver { Driver }
import ./edits
import ./model
import ./room { Feed, Name }

// Renames the made-up room's two mains feeds in their forms.
fn with_mains(first: Name, second: Name) -> Driver {
  var driver = Driver.new(size: (160, 24))
  for (was, name) in [("Feed A", first), ("Feed B", second)] {
    driver.go_to(Name.of(was) else panic("it's a name"))
    driver.press("e\x15{name}\r")
  }

  driver
}

test "Mains-A is A and Mains-B is B, so the survivors of a cut show the right side" {
  var driver = with_mains("Mains-A", "Mains-B")
  driver.session.resize((80, 24))
  text = driver.press()
  expect text.contains("A Mains-A") and text.contains("B Mains-B")
  expect text.contains("web-1    AB•") and text.contains("billing  AA•")
  expect driver.cut(["Mains-A"]).contains("db-1     ×B•")
}

test "a letter or a digit that stands alone in a name comes first" {
  (first, second, letters): (Name, Name, Text) = each(
    ("A side", "B side", "AB"),
    ("Hall 1 feed A", "Hall 1 feed B", "AB"),
    ("Annex", "mains_a", "NA"),
    ("East A", "West A", "AB"),
    ("Grid", "Generator", "GE"),
    ("Line 2 east", "é-12-west", "21"),
  )
  var driver = with_mains(first, second)
  text = driver.press()
  expect text.contains("{letters[..1]} {first} ") and text.contains("{letters[1..]} {second} ")
}

test "the letters follow a rename, and its undo" {
  var driver = with_mains("East A", "West A")
  driver.session.resize((80, 24))
  expect driver.press().contains("web-1    AB•")
  driver.go_to("East A")
  expect driver.press("e\x15East\r").contains("web-1    EA•")
  expect driver.press("u").contains("web-1    AB•")
}

const parts: List<Text> = [
  "A", "a", "B", "b", "z", "1", "7", "12", "AB", "Mains", "east", "é", "#", "",
]

const joints: List<Text> = [" ", " ", "-", "_", ".", ""]

fn random_name(edit rng: random.Rng) -> Name? {
  var name = copy parts[rng.below(parts.size)]
  for _ in 0..rng.below(4) {
    name += joints[rng.below(joints.size)] + parts[rng.below(parts.size)]
  }

  Name.of(name)
}

// Some rooms have more mains feeds than there are letters, and some feeds aren't mains feeds.
test "whatever the names, the letters are the model's, and only # is shared" (seed: Int) {
  var rng = random.new(seed), made = copy edits.empty_room().room.value
  made.feeds = Map()
  for _ in 0..rng.below(70) {
    name = random_name(edit rng) else continue
    upstream = if rng.below(5) == 0 { made.feeds.keys().first() } else { none }
    if not made.feeds.has(name) { made.feeds[name] = Feed { limit_watts: 0, upstream } }
  }

  // In the tree, a mains feed's letter is in the second column, where the others have a branch.
  var driver = Driver.new(made, (80, 120))
  letters = driver.press()
    .lines()[2..2 + made.feeds.size]
    .map(row => row.char_list()[1])
    .filter(char => char is not '└' | ' ')
  expect letters == model.letters(made)
  expect letters.all(letter => letter == '#' or letters.count(other => other == letter) == 1)
}
