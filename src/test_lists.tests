// The lists that tests share.
import ./request_list { RequestList }

pub const camera: Str = embed "../lists/camera.txt"

// One write to each page.
pub const fill = "A=1 B=1 C=1 D=1 E=1 F=1 G=1 H=1 I=1 J=1 K=1 L=1 M=1 N=1 O=1 P=1 Q=1 R=1 S=1 T=1 "

pub const five_writes = "A=1 B=2 A=3 C=4 D=5"

// A's marker is all that's current in block 1, while A#1 stays in block 0 with B, C and D.
pub const moved_marker = """
  A=1 B=1 C=1 D=1 A=- E=1 E=2 E=3
  F=1 G=1 H=1 I=1 J=1 K=1 L=1 M=1 N=1 O=1 P=1 Q=1 R=1 S=1 T=1
  F=2 J=2 N=2 R=2 E=4 T=2 B=2 C=2 D=2
  """

// A list of the test's own, which the screen calls "list".
pub fn list_of(text: Str) -> RequestList {
  RequestList("list", request_list.parse(text) catch _ { panic("the test's list is valid") })
}

pub fn built_in_list(name: Str) -> RequestList {
  request_list.built_in().first_where(list => list.name == name) else panic("no list has that name")
}
