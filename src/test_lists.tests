// The lists that tests share.
import ./write_list { WriteList }

// A list of the test's own, which the screen calls "list".
pub fn list_of(text: Str) -> WriteList {
  WriteList("list", write_list.parse(text) catch _ { panic("the test's list is valid") })
}

pub fn built_in_list(name: Str) -> WriteList {
  write_list.built_in().first_where(list => list.name == name) else panic("no list has that name")
}
