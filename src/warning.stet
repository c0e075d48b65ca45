// What a lead is told about an edit that has to be confirmed.
import error
import ./names { Name }

const max_bugs_named = 10

pub data Warning { worsened_methods: List<Name>, dropped_bugs: Set<Name> }

pub fn Warning.is_empty(self) -> Bool { @worsened_methods.is_empty() and @dropped_bugs.is_empty() }

// An error's own message is logged, and so can't hold names that a caller chose. The warning is
// attached beside it, for `message_in` to read.
pub fn Warning.to_error(self) -> error.Error {
  code: error.Sentence = if @worsened_methods.is_empty() {
    "would_drop_bugs"
  } else {
    "would_worsen"
  }

  error.with_sentence(error.conflict(code: code), `{warning}`, [("warning", @message())])
}

// It's none if the failure isn't a warning.
pub fn message_in(failure: error.Error) -> Text? {
  if failure.sentence() is some((_, [("warning", message)])) { message } else { none }
}

fn Warning.message(self) -> Text {
  var sentences = List<Text>()
  if not @worsened_methods.is_empty() {
    sentences.push("That would worsen the status for {@worsened_methods.join(", ")}.")
    sentences.push("Only a release could undo it.")
  }

  count = @dropped_bugs.size
  if count > 0 {
    var ids = @dropped_bugs.keys().sorted().first_items(max_bugs_named).join(", ")
    if count > max_bugs_named { ids += " and {count - max_bugs_named} more" }
    noun = if count == 1 { "bug" } else { "bugs" }
    sentences.push("That would drop {count} unfixed {noun} from the task: {ids}.")
    sentences.push(
      "If a step or a method is only renamed, report its bugs again under the new name."
    )
  }

  sentences.push("To save it anyway, add ?confirm=true.")
  sentences.join(" ")
}
