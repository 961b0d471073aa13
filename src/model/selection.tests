// A slow, plain model of how the check words a selection, which shares no code with the program.
// An elevator is a list of its drive, its door and its controller.
const option_names: List<Text> = ["drive", "door", "controller"]

fn types_at(elevator: [Text], places: [Int]) -> List<Text> { places.map(at => elevator[at]) }

pub fn plain_condition(catalog: [List<Text>], selected: [List<Text>]) -> Text {
  others = catalog.filter(elevator => not selected.has(elevator))
  if others.is_empty() { return "every elevator" }

  subsets = List.filled_by(8, bits => [0, 1, 2].filter(at => ((bits >> at) & 1) == 1))
  places = subsets
      .filter(subset => {
        selected.all(one => others.all(other => types_at(one, subset) != types_at(other, subset)))
      })
      .min_by(subset => (subset.size, subset))
    else panic("all three options tell any two apart")

  start = places[..places.size - 1]
  var clauses = List<Text>()
  for one in selected {
    alike = selected.filter(other => types_at(other, start) == types_at(one, start))
    tests = places.map(at => {
      "{option_names[at]}={Set.of(alike.map(each => each[at])).keys().sorted().join(",")}"
    })

    clauses.push_unique(tests.join(" and "))
  }

  clauses.sorted().join("; ")
}
