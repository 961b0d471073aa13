import ./master { Master }
import ./samples { hydraulic, problems_for, traction }

test "a reference to a passage that's cut is a problem" {
  body =
    "<xref linkend='valve'/>\n<section condition='drive=hydraulic'><figure id='valve'/></section>"
  expect problems_for(hydraulic, body).is_empty()
  expect problems_for(traction, body)
    == [`1: xref points to figure "valve" on line 2, which is cut`]
}

test "a reference may be cut along with its target" {
  body =
    "<xref linkend='valve' condition='drive=hydraulic'/><figure id='valve' condition='door=side'/>"
  expect problems_for(traction, body).is_empty()
}

test "a master for another kind of elevator gives no manual" {
  master = Master.parse("<book condition='drive=hydraulic'>Oil</book>")
  expect find_problems(Cut.new(master, traction)) == [:nothing_kept]
}
