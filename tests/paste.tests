// Calls the package on sketches, with the fresh identifiers 1, 2, 3 and so on.
import branches { Copied, Place }
import ./sketch

pub fn paste(
  source: Str,
  selection: Str,
  destination: Str,
  place: Place<Text> = :last_in(none),
) -> Copied<Text, Text, Text> {
  var count = 0
  selected: List<Text> = selection.words().map(word => "{word}")
  branches.duplicate(sketch.read(source), selected, sketch.read(destination), place, () => {
    count += 1
    "{count}"
  })
}

pub fn pasted(
  source: Str,
  selection: Str,
  destination: Str,
  place: Place<Text> = :last_in(none),
) -> Text {
  sketch.show(paste(source, selection, destination, place).tree)
}
