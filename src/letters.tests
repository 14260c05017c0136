// The letters of the mains feeds, as they're read off the tree and the faces.
import ./driver { Driver }
import ./room { Name }

// Renames the made-up room's two mains feeds in their forms.
fn with_mains(first: Name, second: Name) -> Driver {
  var driver = Driver.new(size: (160, 24))
  for (was, name) in [("Feed A", first), ("Feed B", second)] {
    driver.go_to(Name.of(was) else panic("it's a name"))
    driver.press("e\x15{name}\r")
  }

  driver
}

test "Mains-A is A and Mains-B is B, so the survivors of a cut show the right side" {
  var driver = with_mains("Mains-A", "Mains-B")
  driver.session.resize((80, 24))
  text = driver.press()
  expect text.contains("A Mains-A") and text.contains("B Mains-B")
  expect text.contains("web-1    AB•") and text.contains("billing  AA•")
  expect driver.cut(["Mains-A"]).contains("db-1     ×B•")
}

test "a letter or a digit that stands alone in a name comes first" {
  (first, second, letters): (Name, Name, Text) = each(
    ("A side", "B side", "AB"),
    ("Hall 1 feed A", "Hall 1 feed B", "AB"),
    ("Annex", "mains_a", "NA"),
    ("East A", "West A", "AB"),
    ("Grid", "Generator", "GE"),
    ("Line 2 east", "é-12-west", "21"),
  )
  var driver = with_mains(first, second)
  text = driver.press()
  expect text.contains("{letters[..1]} {first} ") and text.contains("{letters[1..]} {second} ")
}
